// How to make a tune whole in the present building, by recasting other bells if need be.
import ./building { Building }
import ./fees { is_whole }
import ./key_bells { bronze_bells, missing_bells, part_is_lighter }
import ./pitch { BronzePitch, bicycle_bell, weight }
import ./ringer { Ringing, Shift, covered, rehearse }
import ./tower { Tower }
import ./tune { Note }

// What it takes to ring a tune whole, before it begins or partway through: all of the bronze bells
// of its key, and those of them that have still to be hung.
pub data Needs { bells: List<BronzePitch>, lacking: List<BronzePitch> }

// A key, and all of the bronze bells that the tune uses in it, whether they're hung or not.
pub data Retuning { shift: Shift, bells: List<BronzePitch> }

// Whether the building would hold these bells if it were empty, and no note is then missing.
pub spec fn Retuning.fits(self, notes: [Note], building: Building) -> Bool {
  @bells.size <= building.hooks
    and (every bell in @bells { bell >= building.deepest })
    and every note in notes {
      note.pitch + @shift == bicycle_bell or any bell in @bells { bell == note.pitch + @shift }
    }
}

pub spec fn Retuning.has_no_spare_bell(self, notes: [Note]) -> Bool {
  every bell in @bells {
    any note in notes { note.pitch + @shift == bell }
  }
}

pub fn Retuning.lacking(self, tower: Tower) -> List<BronzePitch> {
  claim every bell: BronzePitch {
    result.has(bell) == (@bells.has(bell) and not tower.hung.has(bell))
  }

  @bells.filter(bell => not tower.hung.has(bell))
}

pub fn Retuning.needs(self, tower: Tower) -> Needs {
  Needs { bells: @bells, lacking: @lacking(tower) }
}

pub fn Retuning.pounds_lacking(self, tower: Tower) -> Int { @lacking(tower).sum(weight) }

pub spec fn Retuning.is_as_good_as(self, other: Retuning, tower: Tower) -> Bool {
  saving = other.pounds_lacking(tower) - @pounds_lacking(tower)
  saving > 0 or saving == 0 and @shift <= other.shift
}

fn retuning_in_key(notes: [Note], tower: Tower, shift: Shift) -> Retuning? {
  claim if result is some(found) {
    found.shift == shift and found.fits(notes, tower.building) and found.has_no_spare_bell(notes)
  }

  claim every other: Retuning {
    if other.shift == shift and other.fits(notes, tower.building) {
      result is some(found) and found.pounds_lacking(tower) <= other.pounds_lacking(tower)
    }
  }

  building = tower.building
  if not notes.all(note => building.deepest <= note.pitch + shift <= bicycle_bell) { return none }
  needed = Retuning { shift, bells: bronze_bells(notes, shift) }
  prove every note in notes {
    if BronzePitch.of(note.pitch + shift) is some(bell) { needed.bells.has(bell) }
  }

  prove needed.lacking(tower).all_distinct(it => it)

  // Any other retuning in this key has all of these bells.
  prove every other: Retuning {
    if other.shift == shift and other.fits(notes, building) {
      needed.bells.size <= other.bells.size
        and needed.pounds_lacking(tower) <= other.pounds_lacking(tower)
    }
  } by {
    if other.shift == shift and other.fits(notes, building) {
      part_is_lighter(needed.bells, other.bells)
      part_is_lighter(needed.lacking(tower), other.lacking(tower))
    }
  }

  if needed.bells.size <= building.hooks { needed } else { none }
}

// This is none if no bells would let the building ring the tune whole.
pub fn lightest_retuning(notes: [Note], tower: Tower) -> Retuning? {
  claim if result is some(best) {
    best.fits(notes, tower.building) and best.has_no_spare_bell(notes)
  }

  // No other key that fits lacks less bronze, or as little and is lower.
  claim every other: Retuning {
    if other.fits(notes, tower.building) {
      result is some(best) and best.is_as_good_as(other, tower)
    }
  }

  var lightest: Retuning? = none
  for shift in -bicycle_bell..=bicycle_bell {
    invariant if lightest is some(best) {
      best.shift < shift and best.fits(notes, tower.building) and best.has_no_spare_bell(notes)
    }

    invariant every other: Retuning {
      if other.shift < shift and other.fits(notes, tower.building) {
        lightest is some(best) and best.is_as_good_as(other, tower)
      }
    }

    found = retuning_in_key(notes, tower, shift) else continue
    if lightest is some(best) and best.pounds_lacking(tower) <= found.pounds_lacking(tower) {
      continue
    }

    lightest = found
  }

  lightest
}

// Nothing calls this. It's here to prove that once those bells are hung, the ringer rings the tune
// whole, whatever else is hung.
pub fn makes_whole(notes: [Note], tower: Tower, retuned: Tower) -> Bool {
  claim result

  best = lightest_retuning(notes, tower) else return true
  if not best.bells.all(bell => retuned.hung.has(bell)) { return true }
  prove every note in notes { retuned.bells().has(note.pitch + best.shift) }
  prove covered(notes, retuned.bells(), best.shift) == notes.size
  is_whole(rehearse(notes, retuned.bells()).strokes)
}

// For a tune that has begun, only the notes to come can lack a bell. This is none if no bells could
// make it whole now.
pub fn needs_of(so_far: Ringing, tower: Tower) -> Needs? {
  spec to_come = so_far.notes[so_far.strokes.size..]
  claim (result is none)
    == (so_far.strokes.has(none)
      or any note in so_far.notes { not 0 <= note.pitch + so_far.shift <= bicycle_bell })
  claim if result is some(needs) {
    every bell: BronzePitch {
      needs.bells.has(bell) == any note in so_far.notes { note.pitch + so_far.shift == bell }
    }
  }

  claim if result is some(needs) {
    every bell: BronzePitch {
      needs.lacking.has(bell)
        == (not tower.owns(bell) and any note in to_come { note.pitch + so_far.shift == bell })
    }
  }

  // Nothing is lacking exactly when this performance will be whole on the present bells.
  claim (result is some(needs) and needs.lacking.is_empty())
    == is_whole(so_far.finished_on(tower.bells()).strokes)

  (notes, shift) = (so_far.notes, so_far.shift)
  if not is_whole(so_far.strokes) { return none }
  if not notes.all(note => 0 <= note.pitch + shift <= bicycle_bell) { return none }
  Needs {
    bells: bronze_bells(notes, shift),
    lacking: missing_bells(notes[so_far.strokes.size..], tower, shift),
  }
}
