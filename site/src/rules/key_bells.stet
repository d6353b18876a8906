// The bronze bells that a tune calls for in one key. Each list runs from the deepest up.
import ./pitch { BronzePitch, bicycle_bell, weight }
import ./ringer { Shift }
import ./tower { Tower }
import ./tune { Note }

pub fn missing_bells(notes: [Note], tower: Tower, shift: Shift) -> List<BronzePitch> {
  claim result.all_distinct(it => it)
  claim every bell: BronzePitch {
    result.has(bell) == (not tower.owns(bell) and any note in notes { note.pitch + shift == bell })
  }

  var bells = List<BronzePitch>()
  for bell in 0..bicycle_bell {
    invariant bells.all_distinct(it => it) and bells.all(it => it < bell)

    if not tower.owns(bell) and notes.any(note => note.pitch + shift == bell) { bells.push(bell) }
  }

  bells
}

// All of them, whether they're hung or not.
pub fn bronze_bells(notes: [Note], shift: Shift) -> List<BronzePitch> {
  claim result.all_distinct(it => it)
  claim every bell: BronzePitch {
    result.has(bell) == any note in notes { note.pitch + shift == bell }
  }

  // A new tower has no bronze bell, so it's missing every one.
  missing_bells(notes, Tower(), shift)
}

// This is why no other way to ring a tune in a key takes fewer hooks, or less bronze, than its own
// bells do.
pub proof fn part_is_lighter(part: [BronzePitch], whole: [BronzePitch]) {
  require part.all_distinct(it => it) and every bell in part { whole.has(bell) }
  claim part.size <= whole.size and part.sum(weight) <= whole.sum(weight)

  if part.first() is some(bell) and whole.find(bell) is some(at) {
    part_is_lighter(part[1..], whole.without(at))
  }
}
