import ./fees { is_whole }
import ./helpers { build_up, notes_at, tower_with }
import ./ringer { rehearse }
import ./town { PersonId, townspeople }

test "two light bells are a cheaper fix than one heavy one" {
  notes = notes_at([0, 2, 4, 2])
  expect cheapest_fix(notes, tower_with(:tower, [3, 5])).bells == [20, 22]
  expect cheapest_fix(notes, tower_with(:tower, [3, 5, 7])).bells.is_empty()
}

test "of fixes that cost the same, the one in the lowest key is taken" {
  // F♯5 and B♭5 weigh 32 + 13 pounds, and G5 and A♭5 weigh 25 + 20.
  notes = notes_at(each([0, 1, 5], [19, 20, 24]))
  expect cheapest_fix(notes, tower_with(:frame, [17])).bells == [18, 22]
}

test "building and casting a fix makes its tune whole, for just its cost" (
  seed: Int,
  id: PersonId,
  building: Building,
  hung: List<BronzePitch>,
) {
  notes = townspeople(seed)[id].tune.notes
  var tower = tower_with(building, hung)
  fix = cheapest_fix(notes, tower)
  expect fix.bells.is_empty() == is_whole(rehearse(notes, tower.bells()).strokes)

  var spent = build_up(edit tower, fix.building)
  for bell in fix.bells {
    quote = tower.quote(:cast(bell))
    tower.work(quote)
    spent += quote.price()
  }

  expect is_whole(rehearse(notes, tower.bells()).strokes) and spent == fix.cost(building)
}
