import ./helpers { notes_at }
import ./ringer { rehearse }

// It's rung up 20 semitones, and its second note is a gap.
fn patchy() -> Ringing { rehearse(notes_at([2, 0, 4, 2, 4]), [22, 24]) }

test "a replay keeps its key and its gap, on bells that would ring it whole in a lower key" {
  expect Replay(patchy()).finished_on([18, 20, 22, 24]).strokes == [22, none, 24, 22, 24]
}

test "a bell that has gone is silent in a replay, and joins in if it comes back" {
  var replay = Replay(patchy())
  expect replay.ring_next([23, 24]) is none
  expect replay.finished_on([23, 24]).strokes == [none, none, 24, none, 24]
  expect replay.finished_on([22, 24]).strokes == [none, none, 24, 22, 24]
}

test "a bell that was cast in mid-tune is replayed only from there on" {
  var ringing = Ringing(notes_at([0, 2, 2, 0, 2]), [24])
  _ = ringing.ring_next([24])
  original = ringing.finished_on([22, 24])
  expect Replay(original).finished_on([22, 24]).strokes == [none, 24, 24, 22, 24]
}

test "an empty tune's replay is over at once" { expect Replay(rehearse([], [24])).so_far.is_over() }
