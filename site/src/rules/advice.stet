// What a change of bells would do for the town's tunes, so that the player can compare choices.
import ./pitch { Bells, BronzePitch, bicycle_bell }
import ./ringer { best_fit }
import ./tower { Job, Tower }
import ./town { Person }

// How much of the town's music can be rung, or how much more could be.
pub data Coverage { whole_tunes: Int = 0, notes: Int = 0 }

pub fn coverage(people: [Person], bells: Bells) -> Coverage {
  var total = Coverage {}
  for person in people {
    notes_covered = best_fit(person.tune.notes, bells).notes_covered
    total.notes += notes_covered
    if notes_covered == person.tune.notes.size { total.whole_tunes += 1 }
  }

  total
}

// Either figure may be negative, if the job melts a bell.
pub fn gain(people: [Person], bells: Bells, job: Job) -> Coverage {
  (before, after) = (coverage(people, bells), coverage(people, job.applied_to(bells)))
  Coverage {
    whole_tunes: after.whole_tunes - before.whole_tunes,
    notes: after.notes - before.notes,
  }
}

// The ways to come by a bell, or to part with it if it's already hung.
pub fn jobs_for(tower: Tower, bell: BronzePitch) -> List<Job> {
  is_hung = tower.hung.has(bell)
  var jobs: List<Job> = [if is_hung { :melt(bell) } else { :cast(bell) }]
  for other in reverse 0..bicycle_bell {
    recasting: Job = if is_hung { :recast(bell, other) } else { :recast(other, bell) }
    if tower.obstacle(recasting) is none { jobs.push(recasting) }
  }

  jobs
}
