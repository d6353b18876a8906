// The player's bells and bronze, and the foundry's work on them.
import json { Json }
import ./building { Building }
import ./pitch { Bells, BronzePitch, Pounds, bells_where, bicycle_bell, weight }

pub const coins_per_pound = 4

pub type Tower {
  pub readonly building: Building = :bicycle,
  pub readonly hung: Set<BronzePitch> = Set(),
  // Bronze from melted bells waits in the yard, and goes into the next casting.
  pub readonly yard: Pounds = 0,
  pub readonly bought: Pounds = 0,
  pub readonly lost: Pounds = 0,
}
  // Every pound that was ever bought is in a bell, in the yard, or lost in the furnace.
  claim @bought == @hung.keys().sum(weight) + @yard + @lost
  claim @hung.size <= @building.hooks
  claim every bell in @hung { bell >= @building.deepest }

pub Tower is Json

pub fn Tower.new() -> Tower { Tower {} }

pub fn Tower.owns(self, pitch: Int) -> Bool {
  claim result == (pitch == bicycle_bell or @hung.has(pitch))

  pitch == bicycle_bell or (BronzePitch.of(pitch) is some(bell) and @hung.has(bell))
}

// All the bells that can be rung, from the deepest up.
pub fn Tower.bells(self) -> Bells {
  claim result == range_list(0, bicycle_bell + 1).filter(pitch => @owns(pitch))
  claim every pitch: Int { result.has(pitch) == @owns(pitch) }
  claim every bell: BronzePitch { result.has(bell) == @hung.has(bell) }

  // No amount of melting leaves the player with nothing to ring.
  claim result.has(bicycle_bell)

  bells_where(pitch => @owns(pitch))
}

pub type Job = cast(BronzePitch) | melt(BronzePitch) | recast(from: BronzePitch, to: BronzePitch)

pub fn Job.old_bell(self) -> BronzePitch? {
  match self {
    :melt(bell) | :recast(bell, _) => bell
    :cast(_) => none
  }
}

pub fn Job.new_bell(self) -> BronzePitch? {
  match self {
    :cast(bell) | :recast(_, bell) => bell
    :melt(_) => none
  }
}

// The bells that there would be after this job, from the deepest up.
pub fn Job.applied_to(self, bells: Bells) -> Bells {
  claim result == range_list(0, bicycle_bell + 1)
    .filter(pitch => pitch == @new_bell() or bells.has(pitch) and pitch != @old_bell())

  bells_where(pitch => pitch == @new_bell() or bells.has(pitch) and pitch != @old_bell())
}

// Pouring straight into a new mold wastes less than melting down to ingots does.
fn Job.loss(self) -> Pounds {
  match self {
    :cast(_) => 0
    :melt(bell) => weight(bell).ceil_div(5)
    :recast(bell, _) => weight(bell).ceil_div(10)
  }
}

// All that a job will do to the player's bronze, to be shown before they agree to it.
pub data Quote { job: Job, lost: Pounds, bought: Pounds, yard_after: Pounds }

pub fn Quote.price(self) -> Int {
  // Only new bronze is charged for, so the foundry never pays the player.
  claim result == 4 * @bought and result >= 0

  @bought * coins_per_pound
}

pub fn Tower.quote(self, job: Job) -> Quote {
  // Nobody is sold bronze that the job doesn't need.
  claim result.bought == 0 or result.yard_after == 0

  // It's for this job, and every pound that goes in is poured, spare or lost.
  claim result.job == job
  claim @yard + result.bought - result.lost - result.yard_after == match job {
    :cast(to) => weight(to)
    :melt(from) => -weight(from)
    :recast(from, to) => weight(to) - weight(from)
  }

  // A new casting loses nothing. The help promises a fifth and a tenth, each rounded up to a whole
  // pound.
  claim match job {
    :cast(_) => result.lost == 0
    :melt(from) => 0 <= 5 * result.lost - weight(from) < 5
    :recast(from, _) => 0 <= 10 * result.lost - weight(from) < 10
  }

  melted = job.old_bell().map(weight) else 0
  poured = job.new_bell().map(weight) else 0
  spare = @yard + melted - job.loss() - poured
  Quote { job, lost: job.loss(), bought: max(-spare, 0), yard_after: max(spare, 0) }
}

pub type Refusal = not_owned | already_owned | too_heavy | no_hook | too_dear | out_of_date

pub fn Tower.obstacle(self, job: Job) -> Refusal? {
  claim (result is none) == match job {
    :cast(to) => not @hung.has(to) and to >= @building.deepest and @hung.size < @building.hooks
    :melt(from) => @hung.has(from)
    :recast(from, to) => @hung.has(from) and not @hung.has(to) and to >= @building.deepest
  }

  if job.old_bell() is some(bell) and not @hung.has(bell) { return :not_owned }
  new_bell = try job.new_bell()
  if @hung.has(new_bell) { return :already_owned }
  if new_bell < @building.deepest { return :too_heavy }
  if job is :cast(_) and @hung.size >= @building.hooks { return :no_hook }
  none
}

pub spec fn Tower.bronze(self) -> Int { @hung.keys().sum(weight) + @yard }

pub spec fn Tower.has_same_bronze_as(self, other: Tower) -> Bool {
  identical(@hung, other.hung) and (@yard, @bought, @lost) == (other.yard, other.bought, other.lost)
}

// Whether this is `before` with the quoted job done, and nothing else.
pub spec fn Tower.follows_from(self, before: Tower, quote: Quote) -> Bool {
  @building == before.building
    and @yard == quote.yard_after
    and @bought == before.bought + quote.bought
    and @lost == before.lost + quote.lost
    and every bell: BronzePitch {
      @hung.has(bell) == match quote.job {
        :cast(to) => bell == to or before.hung.has(bell)
        :melt(from) => bell != from and before.hung.has(bell)
        :recast(from, to) => bell == to or bell != from and before.hung.has(bell)
      }
    }
}

// Does the job just as it was quoted, or refuses it and changes nothing.
pub fn Tower.work(edit self, quote: Quote) {
  claim succeeds == (quote == old @quote(quote.job) and (old @obstacle(quote.job)) is none)
  claim if fails { identical(self, old self) }
  claim if succeeds { @bronze() == old @bronze() + quote.bought - quote.lost }
  claim if succeeds { @follows_from(old self, quote) }
  claim if succeeds { @bells() == quote.job.applied_to(old @bells()) }

  if @obstacle(quote.job) is some(refusal) { fail refusal }
  if quote != @quote(quote.job) { fail Refusal.out_of_date }
  if quote.job.old_bell() is some(bell) { @hung.swap_remove(bell) }
  if quote.job.new_bell() is some(bell) { @hung.add(bell) }
  @yard = quote.yard_after
  @bought += quote.bought
  @lost += quote.lost
}

// The caller names the building, so that a tab that's out of date can't buy one that it didn't
// show.
pub fn Tower.move_to(edit self, building: Building) {
  claim succeeds == ((old @building).next() == building)
  claim if fails { identical(self, old self) }
  claim if succeeds { identical(self, Tower { ..old self, building }) }

  if @building.next() != building { fail Refusal.out_of_date }
  @building = building
}
