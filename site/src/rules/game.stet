// All that's saved of a game, and the moves that change it.
import json { Json }
import random
import ./building { Building }
import ./fees { fee, is_whole }
import ./requests { Request, deal, requests_per_day }
import ./ringer { Ringing, is_ringers_key }
import ./streets { Street, reach }
import ./tower { Quote, Refusal, Tower }
import ./town { Person, PersonId, people_per_street, population }

type Coins = Int where it >= 0
type StreetCount = Int where 1 <= it <= population / people_per_street

pub type Game {
  pub readonly seed: Int,
  pub readonly day: Int = 1,
  pub readonly coins: Coins = 35,
  pub readonly tower: Tower = Tower(),
  // A street that has once heard the bells goes on sending requests, even if its bell is melted.
  pub readonly streets_known: StreetCount = 1,
  pub readonly requests: List<Request> = [],
  // The people who have heard their tune with no note missing.
  pub readonly delighted: Set<PersonId> = Set(),
  // The day on which the last of them did.
  pub readonly won_on: Int? = none,
}
  // A save that breaks one of these can't be read. Ringing a request is the only way to end a day,
  // so a game with none could never go on.
  claim @requests.size == requests_per_day
  claim @day >= 1
  claim (@won_on is not none) == (@delighted.size >= population)
  // No move, even one that's added later, changes the town or takes back what has been achieved.
  claim every method { @seed == old @seed and @day >= old @day }
  claim every method { @streets_known >= old @streets_known }
  claim every method {
    every person in old @delighted { @delighted.has(person) }
  }
  claim every method {
    if (old @won_on) is not none { @won_on == old @won_on }
  }

pub Game is Json

// Here and below, `people` are the townspeople that the game's seed gives.
pub fn Game.new(seed: Int, people: [Person]) -> Game {
  var rng = random.stream(seed, 1)
  Game { seed, requests: deal(edit rng, people[..people_per_street], Tower().bells(), Set()) }
}

pub fn Game.people_known(self) -> Size { @streets_known * people_per_street }

pub fn Game.is_won(self) -> Bool { @won_on is not none }

fn Game.deal_requests(edit self, people: [Person]) {
  var rng = random.stream(@seed, @day)
  @requests = deal(edit rng, people[..@people_known()], @tower.bells(), @delighted)
}

// Pays for a job at the foundry, on just the terms that the player was shown.
pub fn Game.order(edit self, quote: Quote) {
  spec is_current = quote == (old @tower).quote(quote.job)
  spec is_possible = (old @tower).obstacle(quote.job) is none
  claim succeeds == (is_current and is_possible and quote.price() <= old @coins)
  claim if fails { identical(self, old self) }
  claim if succeeds { @coins == old @coins - quote.price() }
  claim if succeeds {
    @tower.bronze() == old @tower.bronze() + quote.bought - quote.lost
  }

  claim if succeeds { @tower.follows_from(old @tower, quote) }

  // A new bell brings in the streets that it reaches. The day, its requests and the lamps are left.
  spec reached = quote.job.new_bell().map(bell => reach(bell)) else 1
  claim if succeeds { @streets_known == max(old @streets_known, reached) }
  claim identical(self, Game {
    ..old self,
    coins: @coins,
    tower: @tower,
    streets_known: @streets_known,
  })

  if quote.price() > @coins { fail Refusal.too_dear }
  @tower.work(quote)
  @coins -= quote.price()
  if quote.job.new_bell() is some(bell) { @streets_known = max(@streets_known, reach(bell)) }
}

pub fn Game.build(edit self, building: Building) {
  claim succeeds == ((old @tower).building.next() == building and building.price <= old @coins)
  claim if fails { identical(self, old self) }
  claim if succeeds {
    @tower.building == building and @coins == old @coins - building.price
  }

  // The bells and the bronze move with it, and nothing else changes.
  claim if succeeds { @tower.has_same_bronze_as(old @tower) }
  claim identical(self, Game { ..old self, coins: @coins, tower: @tower })

  if building.price > @coins { fail Refusal.too_dear }
  @tower.move_to(building)
  @coins -= building.price
}

// A request that's being rung. It has its town and its day, so that it can only be paid once.
pub data Performance { seed: Int, day: Int, request: Request, ringing: Ringing }

pub fn Game.begin(self, request: Request, people: [Person]) -> Performance {
  spec notes = people[request.person].tune.notes
  claim result.ringing.notes == notes and result.ringing.strokes.is_empty()
  claim is_ringers_key(notes, @tower.bells(), result.ringing.shift)

  ringing = Ringing(people[request.person].tune.notes, @tower.bells())
  Performance { seed: @seed, day: @day, request, ringing }
}

// Collects the fee for the notes that really rang, and starts the next day.
pub fn Game.settle(edit self, performance: Performance, people: [Person]) {
  require performance.ringing.is_over()
  claim succeeds == (performance.seed == old @seed and performance.day == old @day)
  claim if fails { identical(self, old self) } else { @day == old @day + 1 }
  claim identical(@tower, old @tower)

  // A lamp is lit by a whole performance of its owner's tune, and never goes out.
  claim every person: PersonId {
    @delighted.has(person)
      == ((old @delighted).has(person)
        or succeeds
          and person == performance.request.person
          and not performance.ringing.strokes.has(none))
  }

  if performance.seed != @seed or performance.day != @day { fail Refusal.out_of_date }
  strokes = performance.ringing.strokes
  @coins += fee(strokes, performance.request.occasion)
  if is_whole(strokes) { @delighted.add(performance.request.person) }
  if @delighted.size == population and @won_on is none { @won_on = @day }
  @day += 1
  @deal_requests(people)
}
