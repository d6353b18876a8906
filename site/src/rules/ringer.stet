// The ringer fits a tune to the bells that there are.
import ./pitch { Bells, Pitch, bicycle_bell }
import ./tune { Note }

// Any larger shift takes every note off the end of the bells.
const widest_shift = bicycle_bell

pub type Shift = Int where -widest_shift <= it <= widest_shift

// How many of the notes land on a bell when they're all moved by `shift` semitones.
pub spec fn covered(notes: [Note], bells: Bells, shift: Int) -> Int {
  notes.count(note => bells.has(note.pitch + shift))
}

// No key covers more notes than this one, and every lower key covers fewer.
pub spec fn is_ringers_key(notes: [Note], bells: Bells, shift: Int) -> Bool {
  most = covered(notes, bells, shift)
  (every other: Int { covered(notes, bells, other) <= most })
    and every lower in -widest_shift..shift { covered(notes, bells, lower) < most }
}

pub data Fit { shift: Shift, notes_covered: Size }

// Finds the key that covers the most notes. Of keys that tie it takes the lowest, since deep bells
// carry farther.
pub fn best_fit(notes: [Note], bells: Bells) -> Fit {
  claim result.notes_covered == covered(notes, bells, result.shift)
  claim every shift: Int { covered(notes, bells, shift) <= result.notes_covered }
  claim every shift in -widest_shift..result.shift {
    covered(notes, bells, shift) < result.notes_covered
  }

  var best = Fit { shift: -widest_shift, notes_covered: 0 }
  for shift in -widest_shift..=widest_shift {
    notes_covered = notes.count(note => bells.has(note.pitch + shift))
    if notes_covered > best.notes_covered { best = Fit { shift, notes_covered } }
  }

  best
}

// What a note came to: the bell that was struck, or none for a silence.
pub type Stroke = Pitch?

// A tune that's being rung. Its key is settled before the first note, and never changes.
pub type Ringing {
  pub readonly notes: List<Note>,
  pub readonly shift: Shift,
  pub readonly strokes: List<Stroke> = [],
}
  claim @strokes.size <= @notes.size
  // Every note is shifted equally, and no bell ever stands in for a missing one.
  claim every i, stroke in @strokes {
    if stroke is some(bell) { bell == @notes[i].pitch + @shift }
  }

pub fn Ringing.new(notes: [Note], bells: Bells) -> Ringing {
  claim result.notes == notes and result.strokes.is_empty()
  claim is_ringers_key(notes, bells, result.shift)

  Ringing { notes, shift: best_fit(notes, bells).shift }
}

// The same tune in the same key, before its first note.
pub fn Ringing.from_the_top(self) -> Ringing { Ringing { notes: @notes, shift: @shift } }

pub fn Ringing.is_over(self) -> Bool { @strokes.size == @notes.size }

// This is none if the tune is over, or its next note is off the end of the bells.
pub fn Ringing.next_pitch(self) -> Pitch? {
  Pitch.of((try @notes.get(@strokes.size)).pitch + @shift)
}

// The bells are passed for each note, since one may be cast or melted in the middle of a tune.
pub fn Ringing.ring_next(edit self, bells: Bells) -> Stroke {
  require not @is_over()
  spec wanted = (old @notes)[old @strokes.size].pitch + old @shift
  claim (result is not none) == bells.has(wanted)
  claim if result is some(bell) { bell == wanted }
  claim @strokes == old @strokes + [result] and @notes == old @notes and @shift == old @shift

  pitch = @notes[@strokes.size].pitch + @shift
  stroke: Stroke = if bells.has(pitch) { pitch } else { none }
  @strokes.push(stroke)
  stroke
}

// How the tune will have gone, if the bells stay as they are.
pub fn Ringing.finished_on(self, bells: Bells) -> Ringing {
  claim result.is_over() and result.notes == @notes and result.shift == @shift
  claim result.strokes[..@strokes.size] == @strokes
  claim every i in @strokes.size..@notes.size {
    (result.strokes[i] is not none) == bells.has(@notes[i].pitch + @shift)
  }

  var ringing = self
  while not ringing.is_over() { _ = ringing.ring_next(bells) }
  ringing
}

// How the whole tune would go on these bells.
pub fn rehearse(notes: [Note], bells: Bells) -> Ringing {
  claim result.is_over() and result.notes == notes
  claim is_ringers_key(notes, bells, result.shift)
  claim every i, note in notes {
    (result.strokes[i] is not none) == bells.has(note.pitch + result.shift)
  }

  claim every shift: Int {
    covered(notes, bells, shift) <= result.strokes.count(stroke => stroke is not none)
  }

  Ringing(notes, bells).finished_on(bells)
}

// The rule leaves no choice, so a tune is rung in the same key that its rehearsal showed.
pub proof fn there_is_one_key(notes: [Note], bells: Bells, first: Shift, second: Shift) {
  require is_ringers_key(notes, bells, first) and is_ringers_key(notes, bells, second)
  claim first == second
}

// A new bell never costs a tune any notes, although it may change the key.
pub proof fn more_bells_never_hurt(notes: [Note], fewer: Bells, more: Bells) {
  require every bell in fewer { more.has(bell) }
  claim best_fit(notes, fewer).notes_covered <= best_fit(notes, more).notes_covered
}

// With any bell at all, nobody is given a performance of pure silence.
pub proof fn something_always_rings(notes: [Note], bells: Bells) {
  require not notes.is_empty() and not bells.is_empty()
  claim best_fit(notes, bells).notes_covered > 0

  prove covered(notes, bells, bells[0] - notes[0].pitch) > 0
}
