import ./helpers { notes_at, tower_with }
import ./tower { Job }
import ./town { PersonId, townspeople }

test "a key has to fit the building by hooks and by depth, and the bicycle bell needs no hook" {
  bicycle = tower_with(:bicycle, [19, 21])
  expect lightest_retuning(notes_at([0, 2, 4]), bicycle)?.bells == [20, 22]
  expect lightest_retuning(notes_at([0, 1, 2, 3]), bicycle) is none
  expect lightest_retuning(notes_at([0, 6]), bicycle) is none
  expect lightest_retuning(notes_at([0, 2, 4]), tower_with(:handcart, [19, 21]))?.bells
    == [19, 21, 23]
}

test "of keys whose missing bells weigh the same, the lowest is taken" {
  // F♯5 and B♭5 weigh 32 + 13 pounds, and G5 and A♭5 weigh 25 + 20.
  tower = tower_with(:handcart, [17])
  best = lightest_retuning(notes_at([0, 1, 5]), tower)
  expect best?.bells == [17, 18, 22] and best?.lacking(tower) == [18, 22]
}

test "recasting the unmarked bells as the lacking ones makes the tune whole, with no new building" (
  seed: Int,
  id: PersonId,
  building: Building,
  hung: List<BronzePitch>,
) {
  notes = townspeople(seed)[id].tune.notes
  var tower = tower_with(building, hung)
  best = lightest_retuning(notes, tower) else return
  for bell in best.lacking(tower) {
    unmarked = tower.hung.keys().first_where(it => not best.bells.has(it))
    job: Job = if unmarked is some(spare) { :recast(spare, bell) } else { :cast(bell) }
    tower.work(tower.quote(job))

    // The marks don't move while the player follows them.
    expect lightest_retuning(notes, tower) == best
  }

  expect is_whole(rehearse(notes, tower.bells()).strokes)
}
