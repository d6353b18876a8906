// The cheapest way to make a tune whole, by adding bells to those that are hung.
import ./building { Building }
import ./key_bells { missing_bells, part_is_lighter }
import ./pitch { BronzePitch, bicycle_bell, weight }
import ./ringer { Shift }
import ./tower { Tower, coins_per_pound }
import ./tune { Note }

// The new bells, the building that they'd hang in, and the key in which they'd complete the tune.
pub data Fix { bells: List<BronzePitch>, building: Building, shift: Shift }

// Whether the building holds the new bells beside the present ones, and no note is then missing.
pub spec fn Fix.completes(self, notes: [Note], tower: Tower) -> Bool {
  Int(@building) >= Int(tower.building)
    and tower.hung.size + @bells.size <= @building.hooks
    and @bells.all_distinct(it => it)
    and (every bell in @bells { bell >= @building.deepest and not tower.owns(bell) })
    and every note in notes {
      tower.owns(note.pitch + @shift) or any bell in @bells { bell == note.pitch + @shift }
    }
}

// No building can be skipped, so those on the way are paid for too.
pub fn Fix.cost(self, present: Building) -> Int {
  coins_per_pound * @bells.sum(weight)
    + Building.all.sum(it => if Int(present) < Int(it) <= Int(@building) { it.price } else { 0 })
}

// This is none if the key takes a note off the end of the bells.
fn fix_in_key(notes: [Note], tower: Tower, shift: Shift) -> Fix? {
  claim if result is some(fix) { fix.shift == shift and fix.completes(notes, tower) }
  claim every other: Fix {
    if other.shift == shift and other.completes(notes, tower) {
      result is some(fix) and fix.cost(tower.building) <= other.cost(tower.building)
    }
  }

  if not notes.all(note => 0 <= note.pitch + shift <= bicycle_bell) { return none }
  bells = missing_bells(notes, tower, shift)
  building = Building.all.first_where(
    it => Int(it) >= Int(tower.building)
      and tower.hung.size + bells.size <= it.hooks
      and bells.all(bell => bell >= it.deepest)
  )
  fix = Fix { bells, building: building else panic("the last building holds every bell"), shift }

  // Any other fix in this key has all of these bells, so it needs a building that's no smaller.
  prove every other: Fix {
    if other.shift == shift and other.completes(notes, tower) {
      fix.bells.sum(weight) <= other.bells.sum(weight) and Int(fix.building) <= Int(other.building)
    }
  } by {
    if other.shift == shift and other.completes(notes, tower) {
      part_is_lighter(fix.bells, other.bells)
    }
  }

  fix
}

pub spec fn Fix.is_as_good_as(self, other: Fix, present: Building) -> Bool {
  saving = other.cost(present) - @cost(present)
  saving > 0 or saving == 0 and @shift <= other.shift
}

// A tune that's already whole gets a fix with no bells.
pub fn cheapest_fix(notes: [Note], tower: Tower) -> Fix {
  claim result.completes(notes, tower)

  // No other bells and building would do it for less, or for the same in a lower key.
  claim every other: Fix {
    if other.completes(notes, tower) { result.is_as_good_as(other, tower.building) }
  }

  var best = fix_in_key(notes, tower, 0) else panic("a tune fits in its own key")
  for shift in -bicycle_bell..=bicycle_bell {
    invariant every other: Fix {
      if other.shift < shift and other.completes(notes, tower) {
        best.is_as_good_as(other, tower.building)
      }
    }

    fix = fix_in_key(notes, tower, shift) else continue
    if (fix.cost(tower.building), fix.shift) < (best.cost(tower.building), best.shift) {
      best = fix
    }
  }

  best
}
