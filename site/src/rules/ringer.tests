import ./helpers { notes_at }

test "one bell takes the tune's commonest note" {
  ringing = rehearse(notes_at([0, 4, 4, 7]), [24])
  expect ringing.shift == 20
  expect ringing.strokes == [none, 24, 24, none]
}

test "a repeated note counts each time that it's played" {
  // Shifting by 10 would use both bells, but would only cover two notes.
  expect best_fit(notes_at([0, 2, 7, 7, 7]), [10, 12]) == Fit { shift: 3, notes_covered: 3 }
}

test "of keys that tie, the ringer takes the lowest" {
  expect rehearse(notes_at([12, 14]), [24, 22, 5, 3]).strokes == [3, 5]
}

test "a tune's own key doesn't win a tie" {
  notes = notes_at([22, 24])
  expect Ringing(notes, [20, 22, 24]).shift == -2
  expect rehearse(notes, [20, 22, 24]).strokes == [20, 22]
}

test "a bell an octave away doesn't stand in for a missing one" {
  expect rehearse(notes_at([0, 0, 12]), [24]).strokes == [24, 24, none]
}

test "a tune can be shifted from one end of the bells to the other" {
  expect rehearse(notes_at([0]), [24]).shift == 24
  expect rehearse(notes_at([24]), [0]).strokes == [0]
}

test "an empty tune is over at once" { expect Ringing([], [24]).is_over() }

test "the key holds when the bells change in the middle of a tune" {
  var ringing = Ringing(notes_at([0, 2, 0, 1]), [22, 24])
  expect ringing.ring_next([22, 24]) == 22
  for _ in 0..3 { _ = ringing.ring_next([23, 24]) }
  expect ringing.strokes == [22, 24, none, 23]
}
