// All that's saved of a game, and the moves that change it.
import json { Json }
import random
import ./building { Building }
import ./fees { fee, is_whole }
import ./pitch { Bells }
import ./requests { Request, deal, requests_per_day }
import ./ringer { Ringing, Stroke, is_ringers_key }
import ./streets { Street, reach }
import ./tower { Quote, Refusal, Tower }
import ./town { Person, PersonId, people_per_street, population }
import ./wedding { Wedding, days_of_notice, next_inviter }

type Coins = Int where it >= 0
type StreetCount = Int where 1 <= it <= population / people_per_street

pub type Game {
  pub readonly seed: Int,
  pub readonly day: Int = 1,
  pub readonly coins: Coins = 35,
  pub readonly tower: Tower = Tower(),
  // A street that has once heard the bells goes on sending requests, even if its bell is melted.
  pub readonly streets_known: StreetCount = 1,
  pub readonly requests: List<Request> = [],
  // The people who have heard their tune with no note missing.
  pub readonly delighted: Set<PersonId> = Set(),
  // The day on which the last of them did.
  pub readonly won_on: Int? = none,
  // The invitation or the booking that stands.
  pub readonly wedding: Wedding? = none,
  // Everyone who has ever invited the player.
  pub readonly inviters: Set<PersonId> = Set(),
  // Those of them whose grand weddings were rung whole.
  pub readonly bunting: Set<PersonId> = Set(),
}
  // A save that breaks one of these can't be read. Ringing a request is the only way to end a day,
  // so a game with none could never go on.
  claim @requests.size == requests_per_day
  claim @day >= 1
  claim (@won_on is not none) == (@delighted.size >= population)
  claim every person in @bunting { @inviters.has(person) and @delighted.has(person) }
  // A wedding is never left over, or held again, and on its day it's there to be rung.
  claim if @wedding is some(standing) {
    standing.stands_on(@day)
      and @inviters.has(standing.person)
      and not @bunting.has(standing.person)
      and (standing.day != @day or @requests.first() == standing.request())
  }
  // No move, even one that's added later, changes the town or takes back what has been achieved.
  claim every method { @seed == old @seed and @day >= old @day }
  claim every method { @streets_known >= old @streets_known }
  claim every method {
    every person in old @delighted { @delighted.has(person) }
  }
  claim every method {
    if (old @won_on) is not none { @won_on == old @won_on }
  }
  claim every method {
    every person in old @inviters { @inviters.has(person) }
  }
  claim every method {
    every person in old @bunting { @bunting.has(person) }
  }

pub Game is Json

fn usual_requests(
  seed: Int,
  day: Int,
  known: [Person],
  bells: Bells,
  delighted: Set<PersonId>,
) -> List<Request> {
  var rng = random.stream(seed, day)
  deal(edit rng, known, bells, delighted)
}

// Here and below, `people` are the townspeople that the game's seed gives.
pub fn Game.new(seed: Int, people: [Person]) -> Game {
  claim result.seed == seed and result.delighted.is_empty() and result.tower.hung.is_empty()

  Game {
    seed,
    requests: usual_requests(seed, 1, people[..people_per_street], Tower().bells(), Set()),
  }
}

pub fn Game.people_known(self) -> Size { @streets_known * people_per_street }

pub fn Game.is_won(self) -> Bool { @won_on is not none }

// The booking, if this is its day.
pub fn Game.todays_wedding(self) -> Wedding? {
  standing = try @wedding
  if standing.day == @day { standing } else { none }
}

// What a request that ends with these strokes wins, on top of its fee.
pub fn Game.prize(self, request: Request, strokes: [Stroke]) -> Int {
  grand = @todays_wedding() else return 0
  if request == grand.request() and is_whole(strokes) { grand.purse() + grand.pledge() } else { 0 }
}

fn Game.start_next_day(edit self, people: [Person]) {
  known = people[..@people_known()]
  @day += 1
  @requests = usual_requests(@seed, @day, known, @tower.bells(), @delighted)

  if @wedding is some(standing) and standing.stands_on(@day) {
    if standing.day == @day { @requests = standing.ahead_of(@requests) }
  } else if next_inviter(known, @tower, @delighted, @inviters) is some(inviter) {
    @inviters.add(inviter.id)
    @wedding = Wedding { person: inviter.id, day: @day + days_of_notice }
  } else {
    @wedding = none
  }
}

// Pays the pledge for the invitation that the player was shown, in the town that they saw it in.
pub fn Game.book(edit self, seed: Int, shown: Wedding) {
  spec is_current = seed == old @seed and old @wedding == shown and not shown.is_booked
  claim succeeds == (is_current and shown.pledge() <= old @coins)
  claim if fails { identical(self, old self) }
  claim if succeeds {
    @coins == old @coins - shown.pledge() and @wedding == Wedding { ..shown, is_booked: true }
  }

  claim if succeeds { shown.day - 3 <= @day <= shown.day - 2 }
  claim identical(self, Game { ..old self, coins: @coins, wedding: @wedding })

  if seed != @seed or @wedding != shown or shown.is_booked { fail Refusal.out_of_date }
  if shown.pledge() > @coins { fail Refusal.too_dear }
  @coins -= shown.pledge()
  @wedding = Wedding { ..shown, is_booked: true }
}

// Pays for a job at the foundry, on just the terms that the player was shown.
pub fn Game.order(edit self, quote: Quote) {
  spec is_current = quote == (old @tower).quote(quote.job)
  spec is_possible = (old @tower).obstacle(quote.job) is none
  claim succeeds == (is_current and is_possible and quote.price() <= old @coins)
  claim if fails { identical(self, old self) }
  claim if succeeds { @coins == old @coins - quote.price() }
  claim if succeeds {
    @tower.bronze() == old @tower.bronze() + quote.bought - quote.lost
  }

  claim if succeeds { @tower.follows_from(old @tower, quote) }

  // A new bell brings in the streets that it reaches. The day, its requests and the lamps are left.
  spec reached = quote.job.new_bell().map(bell => reach(bell)) else 1
  claim if succeeds { @streets_known == max(old @streets_known, reached) }
  claim identical(self, Game {
    ..old self,
    coins: @coins,
    tower: @tower,
    streets_known: @streets_known,
  })

  if quote.price() > @coins { fail Refusal.too_dear }
  @tower.work(quote)
  @coins -= quote.price()
  if quote.job.new_bell() is some(bell) { @streets_known = max(@streets_known, reach(bell)) }
}

pub fn Game.build(edit self, building: Building) {
  claim succeeds == ((old @tower).building.next() == building and building.price <= old @coins)
  claim if fails { identical(self, old self) }
  claim if succeeds {
    @tower.building == building and @coins == old @coins - building.price
  }

  // The bells and the bronze move with it, and nothing else changes.
  claim if succeeds { @tower.has_same_bronze_as(old @tower) }
  claim identical(self, Game { ..old self, coins: @coins, tower: @tower })

  if building.price > @coins { fail Refusal.too_dear }
  @tower.move_to(building)
  @coins -= building.price
}

// A request that's being rung. It has its town and its day, so that it can only be paid once. Other
// files can only get one from `begin`, and can't redate it or pass it off as another request.
pub type Performance {
  pub readonly seed: Int,
  pub readonly day: Int,
  pub readonly request: Request,
  pub readonly ringing: Ringing,
}

// Takes the strokes that were rung, which have to be of the same tune in the same key.
pub fn Performance.rung_as(self, ringing: Ringing) -> Performance {
  proved require ringing.notes == @ringing.notes and ringing.shift == @ringing.shift
  claim identical(result, Performance { ..self, ringing })

  Performance { ..self, ringing }
}

pub fn Game.begin(self, request: Request, people: [Person]) -> Performance {
  spec notes = people[request.person].tune.notes
  claim result.seed == @seed and result.day == @day and result.request == request
  claim result.ringing.notes == notes and result.ringing.strokes.is_empty()
  claim is_ringers_key(notes, @tower.bells(), result.ringing.shift)

  ringing = Ringing(people[request.person].tune.notes, @tower.bells())
  Performance { seed: @seed, day: @day, request, ringing }
}

pub fn Game.is_day_of(self, performance: Performance) -> Bool {
  performance.seed == @seed and performance.day == @day
}

pub data NotRequested {}

// Collects the fee and any prize for the notes that really rang, and starts the next day.
pub fn Game.settle(edit self, performance: Performance, people: [Person]) {
  require performance.ringing.is_over()
  spec is_today = performance.seed == old @seed and performance.day == old @day
  spec was_asked_for = (old @requests).has(performance.request)
    and people.get(performance.request.person)?.tune.notes == performance.ringing.notes
  claim succeeds == (is_today and was_asked_for)
  claim if fails { identical(self, old self) } else { @day == old @day + 1 }

  // The pledge comes back, with the purse and bunting, exactly when a booked wedding is rung whole
  // on its day. Nothing else adds to a fee, and losing a pledge takes nothing from one.
  spec is_grand_and_whole = old @wedding is some(booked)
    and booked.is_booked
    and booked.day == old @day
    and performance.request == Request { person: booked.person, occasion: :wedding }
    and not performance.ringing.strokes.has(none)
  spec extra = if is_grand_and_whole and old @wedding is some(won) {
    won.purse() + won.pledge()
  } else {
    0
  }

  claim if succeeds {
    @coins == old @coins + fee(performance.ringing.strokes, performance.request.occasion) + extra
  }

  claim every person: PersonId {
    @bunting.has(person)
      == ((old @bunting).has(person)
        or succeeds and is_grand_and_whole and person == performance.request.person)
  }

  // An invitation or a booking stays as it is until its time is up. Then the next one comes.
  claim if old @wedding is some(standing) and standing.stands_on(@day) {
    @wedding == standing
  } else if succeeds {
    inviter = next_inviter(people[..@people_known()], @tower, @delighted, old @inviters)
    @wedding?.person == inviter?.id
      and if @wedding is some(fresh) { fresh.day == @day + 3 and not fresh.is_booked }
  }

  claim every person in @inviters { (old @inviters).has(person) or @wedding?.person == person }

  // Only a booking changes who asks, and only on its own day.
  claim if succeeds and not (@wedding is some(next) and next.is_booked and next.day == @day) {
    @requests == usual_requests(@seed, @day, people[..@people_known()], @tower.bells(), @delighted)
  }

  claim identical(@tower, old @tower) and @streets_known == old @streets_known
  claim @won_on == old @won_on or @won_on == old @day

  // A lamp is lit by a whole performance of its owner's tune, and never goes out.
  claim every person: PersonId {
    @delighted.has(person)
      == ((old @delighted).has(person)
        or succeeds
          and person == performance.request.person
          and not performance.ringing.strokes.has(none))
  }

  if not @is_day_of(performance) { fail Refusal.out_of_date }
  Performance { request, ringing, .. } = performance
  if not @requests.has(request) or ringing.notes != people[request.person].tune.notes {
    fail NotRequested {}
  }

  prize = @prize(request, ringing.strokes)
  @coins += fee(ringing.strokes, request.occasion) + prize
  if is_whole(ringing.strokes) { @delighted.add(request.person) }
  if @delighted.size == population and @won_on is none { @won_on = @day }
  @start_next_day(people)
  if prize > 0 { @bunting.add(request.person) }
}
