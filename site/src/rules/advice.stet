// What a change of bells would do for the town's tunes, so that the player can compare choices.
import ./pitch { Bells }
import ./ringer { best_fit }
import ./tower { Job }
import ./town { Person }

// How much of the town's music can be rung, or how much more could be.
pub data Coverage { whole_tunes: Int = 0, notes: Int = 0 }

pub fn coverage(people: [Person], bells: Bells) -> Coverage {
  var total = Coverage {}
  for person in people {
    notes_covered = best_fit(person.tune.notes, bells).notes_covered
    total.notes += notes_covered
    if notes_covered == person.tune.notes.size { total.whole_tunes += 1 }
  }

  total
}

// Either figure may be negative, if the job melts a bell.
pub fn gain(people: [Person], bells: Bells, job: Job) -> Coverage {
  var changed: Bells = bells.filter(bell => bell != job.old_bell())
  if job.new_bell() is some(bell) { changed.push(bell) }
  (before, after) = (coverage(people, bells), coverage(people, changed))
  Coverage {
    whole_tunes: after.whole_tunes - before.whole_tunes,
    notes: after.notes - before.notes,
  }
}
