// A finished tune, rung once more as it was rung then.
import ./pitch { Bells }
import ./ringer { Ringing, Stroke }

pub type Replay { pub readonly original: Ringing, pub readonly so_far: Ringing }
  claim @original.is_over()
  // It stays in the key that was rung, and a note that was silent then is silent again.
  claim @so_far.notes == @original.notes and @so_far.shift == @original.shift
  claim every i, stroke in @so_far.strokes { stroke is none or stroke == @original.strokes[i] }

// Only a bell that's owned can sound, so one that has been melted since leaves a gap.
pub spec fn repeated(stroke: Stroke, bells: Bells) -> Stroke {
  if stroke is some(bell) and bells.has(bell) { stroke } else { none }
}

pub fn Replay.new(original: Ringing) -> Replay {
  require original.is_over()
  claim result.original == original and result.so_far.strokes.is_empty()

  Replay { original, so_far: original.from_the_top() }
}

pub fn Replay.ring_next(edit self, bells: Bells) -> Stroke {
  require not @so_far.is_over()
  claim result == repeated(@original.strokes[old @so_far.strokes.size], bells)
  claim @so_far.strokes == old @so_far.strokes + [result] and @original == old @original

  was_silent = @original.strokes[@so_far.strokes.size] is none
  @so_far.ring_next(if was_silent { [] } else { bells })
}

// How the replay will have gone, if the bells stay as they are.
pub fn Replay.finished_on(self, bells: Bells) -> Ringing {
  claim result.is_over() and result.notes == @original.notes and result.shift == @original.shift
  claim result.strokes[..@so_far.strokes.size] == @so_far.strokes
  claim every i in @so_far.strokes.size..@original.strokes.size {
    result.strokes[i] == repeated(@original.strokes[i], bells)
  }

  var replay = self
  while not replay.so_far.is_over() { _ = replay.ring_next(bells) }
  replay.so_far
}

// Unless one of its bells has gone, a tune is heard again just as it was, whatever has been cast.
pub proof fn nothing_is_lost_or_added(original: Ringing, bells: Bells) {
  require original.is_over()
  require every stroke in original.strokes {
    if stroke is some(bell) { bells.has(bell) }
  }

  claim Replay(original).finished_on(bells) == original
}
