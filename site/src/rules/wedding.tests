import ./building { Building }
import ./fees { fee }
import ./game { Game }
import ./helpers { rung_through }
import ./offers { offers, ringers_choice }
import ./pitch { BronzePitch }
import ./saves { Save, for_market, for_wedding }
import ./tower { Job, Refusal }
import ./town { townspeople }

// Day 1 in the town of seed 1. Olive and Juno ask for market day, and Hugo for a wedding.
fn first_day(coins: Int, building: Building, hung: [BronzePitch], streets_known: Int) -> Game {
  requests: List<Request> = [for_market(0), for_market(1), for_wedding(3)]
  json.decode<Game>(Save { coins, building, hung, streets_known, requests }.text())
}

fn ring(edit game: Game, position: Int) {
  people = townspeople(game.seed)
  game.settle(rung_through(game, game.requests[position], people), people)
}

fn keep_ringing(edit game: Game) {
  choice = ringers_choice(game, townspeople(game.seed)) else panic("the ringer stopped")
  ring(edit game, game.requests.find(choice) else panic("nobody asked for that"))
}

fn terms(game: Game) -> Text {
  standing = game.wedding else return "nobody"
  name = townspeople(game.seed)[standing.person].name
  "{name}, day {standing.day}, purse {standing.purse()}, pledge {standing.pledge()}"
}

test "a purse is 300 coins times the number of its street" {
  for person in townspeople(1) {
    expect Wedding { person: person.id, day: 5 }.purse() == 300 * (Int(person.street) + 1)
  }
}

test "nobody invites a ringer who hasn't lit a lamp" {
  var game = first_day(39, :bicycle, [22], 1)
  ring(edit game, 1)
  expect game.wedding is none
}

test "an invitation stands for two days, and nobody sends a second" {
  var game = first_day(39, :bicycle, [22], 1), mornings = List<Text>()
  for _ in 2..=9 {
    keep_ringing(edit game)
    mornings.push(terms(game))
  }

  expect mornings == [
    "Juno, day 5, purse 300, pledge 100", "Juno, day 5, purse 300, pledge 100",
    "Mabel, day 7, purse 300, pledge 100", "Mabel, day 7, purse 300, pledge 100",
    "Hugo, day 9, purse 300, pledge 100", "Hugo, day 9, purse 300, pledge 100",
    "nobody", "nobody",
  ]
}

test "a tune that the building could never ring is passed over, and a tie goes by title" {
  var game = first_day(0, :handcart, [15, 17, 20, 22], 4)
  ring(edit game, 0)
  expect terms(game) == "Bess, day 5, purse 1200, pledge 400"

  rivals = townspeople(1).filter(person => person.name is "Barnaby" | "Bess" | "Otto" | "Una")
  expect rivals.map(person => "{person.tune_title()} {gaps(person, game.tower)}").sorted()
    == ["Barnaby's Jig 9", "Bess's March 5", "Otto's Rhyme 5", "Una's Waltz 6"]
}

fn book(edit game: Game) {
  game.book(game.seed, game.wedding else panic("there's no invitation"))
}

// Day 2, with Otto's wedding booked for day 5, and 200 coins left.
fn booked_for_otto() -> Game {
  var game = first_day(310, :bicycle, [20, 22], 2)
  ring(edit game, 0)
  book(edit game)
  game
}

test "a pledge can be paid with the last coin, but not on credit" {
  var poor = first_day(39, :bicycle, [22], 1), game = first_day(40, :bicycle, [22], 1)
  ring(edit poor, 0)
  expect book(edit poor) fails Refusal.too_dear
  ring(edit game, 0)
  book(edit game)
  expect game.coins == 0
}

test "only the invitation that was shown is booked, in its own town, in time, and once" {
  var game = first_day(1000, :bicycle, [22], 1)
  for _ in 2..=5 { keep_ringing(edit game) }
  (junos, mabels) = (Wedding { person: 1, day: 5 }, Wedding { person: 2, day: 7 })
  expect game.book(1, junos) fails Refusal.out_of_date
  expect game.book(2, mabels) fails Refusal.out_of_date
  game.book(1, mabels)
  expect game.book(1, mabels) fails Refusal.out_of_date
  expect book(edit game) fails Refusal.out_of_date
}

test "only the grand wedding wins the purse, and any request on its day ends the booking" {
  var game = booked_for_otto()
  for job in [Job.recast(20, 21), :recast(22, 23)] { game.order(game.tower.quote(job)) }
  for _ in 2..=4 {
    expect offers(game, townspeople(1)).all(offer => offer.prize == 0)
    keep_ringing(edit game)
  }

  expect game.delighted.has(4) and terms(game) == "Otto, day 5, purse 600, pledge 200"
  position = each(0..3)
  (offer, coins_before) = (offers(game, townspeople(1))[position], game.coins)
  ring(edit game, position)
  expect game.coins - coins_before == if position == 0 { 900 } else { offer.fee }
  expect game.bunting.has(4) == (position == 0) and game.wedding?.person != 4
}

test "however a town is played, each wedding has its own day, and each pledge is accounted for" (
  seed: Int,
  days: [(u8, Bool, Bool); 16],
) {
  people = townspeople(seed)
  funded = json.encode(Game(seed, people)).replace(`"coins":35`, `"coins":9000`)
  var game = json.decode<Game>(funded), invitations = List<PersonId>()
  game.order(game.tower.quote(:cast(22)))
  for (choice, would_book, would_retune) in days {
    if (copy game.wedding) is some(standing) {
      if standing.day == game.day + 3 { invitations.push(standing.person) }
      if would_book and not standing.is_booked { book(edit game) }
      if would_retune { retune_for(edit game, people[standing.person]) }
    }

    performance = rung_through(game, game.requests[choice % 3], people)
    var due = game.coins + fee(performance.ringing.strokes, performance.request.occasion)
    if game.wedding is some(grand) and grand.day == game.day {
      expect game.requests.map(it => it.occasion) == [:wedding, :market, :market]
      expect game.requests[0].person == grand.person
      expect Set.of(game.requests.map(it => it.person)).size == 3
      if choice % 3 == 0 and not performance.ringing.strokes.has(none) {
        due += 400 * (Int(people[grand.person].street) + 1)
      }
    }

    game.settle(performance, people)
    expect game.coins == due and json.try_decode<Game>(json.encode(game)) == game
  }

  expect Set.of(invitations).size == invitations.size
}

fn retune_for(edit game: Game, person: Person) {
  best = lightest_retuning(person.tune.notes, game.tower) else panic("the wedding can't be rung")
  for bell in game.tower.hung.keys() {
    if not best.bells.has(bell) { game.order(game.tower.quote(:melt(bell))) }
  }

  for bell in best.lacking(game.tower) { game.order(game.tower.quote(:cast(bell))) }
}

test "a save can't be read if its wedding or its bunting couldn't have come about" {
  saved = json.encode(booked_for_otto())
  (right, wrong) = each(
    (`"day":2`, `"day":1`),
    (`"day":2`, `"day":5`),
    (`"day":2`, `"day":6`),
    (`"day":5`, `"day":-9223372036854775808`),
    (`"inviters":[4]`, `"inviters":[]`),
    (`"bunting":[]`, `"bunting":[0]`),
  )

  expect json.try_decode<Game>(saved) is not none
  expect json.try_decode<Game>(saved.replace(right, wrong)) is none
}
