// What a job would do to the fees. The ringer goes by notes, so even a new bell can lower them.
import ./fees { fee }
import ./pitch { Bells }
import ./ringer { rehearse }
import ./tower { Job, Tower }
import ./town { Person }

// What one tune pays on market day, before a job and after it.
pub data FeeChange { title: Text, before: Int, after: Int }

fn market_fee(person: Person, bells: Bells) -> Int {
  fee(rehearse(person.tune.notes, bells).strokes, :market)
}

pub fn fee_changes(people: [Person], bells: Bells, job: Job) -> List<FeeChange> {
  changed = job.applied_to(bells)
  people.map(person => FeeChange {
    title: person.tune_title(),
    before: market_fee(person, bells),
    after: market_fee(person, changed),
  })
}

pub data Forecast { before: Int, after: Int, paying_less: Int, worst: FeeChange? }

pub fn forecast(changes: [FeeChange]) -> Forecast {
  claim result.before == changes.sum(it => it.before)
  claim result.after == changes.sum(it => it.after)
  claim result.paying_less == changes.count(it => it.after < it.before)

  // No tune pays less without a warning, even if the total goes up.
  claim (result.worst is none) == every change in changes { change.after >= change.before }
  claim if result.worst is some(worst) {
    changes.has(worst) and every other in changes {
      (most, loss) = (worst.before - worst.after, other.before - other.after)
      loss < most or loss == most and worst.title <= other.title
    }
  }

  losses = changes.filter(it => it.after < it.before)
  Forecast {
    before: changes.sum(it => it.before),
    after: changes.sum(it => it.after),
    paying_less: losses.size,
    worst: losses.min_by(it => (it.after - it.before, it.title)),
  }
}

// Nothing calls this. It's here to prove that once a job is done, each tune pays as was forecast.
pub fn comes_true(people: [Person], position: Size, take tower: Tower, job: Job) -> Bool {
  require position < people.size
  claim if succeeds { result }

  person = people[position]
  changes = fee_changes(people, tower.bells(), job)
  before = fee(rehearse(person.tune.notes, tower.bells()).strokes, :market)
  tower.work(tower.quote(job))
  after = fee(rehearse(person.tune.notes, tower.bells()).strokes, :market)
  changes.size == people.size
    and changes[position] == FeeChange { title: person.tune_title(), before, after }
}
