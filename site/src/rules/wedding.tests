import ./building { Building }
import ./game { Game }
import ./helpers { rung_through, tower_with }
import ./offers { ringers_choice }
import ./pitch { BronzePitch }
import ./requests { Request }
import ./town { townspeople }

// Day 1 in the town of seed 1. Olive and Juno ask for market day, and Hugo for a wedding.
fn game_with(coins: Int, building: Building, hung: [BronzePitch], streets_known: Int) -> Game {
  json.decode<Game>("""
    \{
      "seed": 1, "coins": {coins}, "streets_known": {streets_known},
      "tower": {json.encode(tower_with(building, hung))},
      "requests": [
        \{ "person": 0, "occasion": "market" \},
        \{ "person": 1, "occasion": "market" \},
        \{ "person": 3, "occasion": "wedding" \}
      ]
    \}
    """)
}

fn ring(edit game: Game, position: Int) {
  people = townspeople(game.seed)
  game.settle(rung_through(game, game.requests[position], people), people)
}

fn keep_ringing(edit game: Game) {
  choice = ringers_choice(game, townspeople(game.seed)) else panic("the ringer stopped")
  ring(edit game, game.requests.find(choice) else panic("nobody asked for that"))
}

fn terms(game: Game) -> Text {
  standing = game.wedding else return "nobody"
  name = townspeople(game.seed)[standing.person].name
  "{name}, day {standing.day}, purse {standing.purse()}, pledge {standing.pledge()}"
}

test "a purse is 300 coins times the number of its street" {
  for person in townspeople(1) {
    expect Wedding { person: person.id, day: 5 }.purse() == 300 * (Int(person.street) + 1)
  }
}

test "nobody invites a ringer who hasn't lit a lamp" {
  var game = game_with(39, :bicycle, [22], 1)
  ring(edit game, 1)
  expect game.wedding is none
}

test "an invitation stands for two days, and nobody sends a second" {
  var game = game_with(39, :bicycle, [22], 1), mornings = List<Text>()
  for _ in 2..=9 {
    keep_ringing(edit game)
    mornings.push(terms(game))
  }

  expect mornings == [
    "Juno, day 5, purse 300, pledge 100", "Juno, day 5, purse 300, pledge 100",
    "Mabel, day 7, purse 300, pledge 100", "Mabel, day 7, purse 300, pledge 100",
    "Hugo, day 9, purse 300, pledge 100", "Hugo, day 9, purse 300, pledge 100",
    "nobody", "nobody",
  ]
}

test "a tune that the building could never ring is passed over, and a tie goes by title" {
  var game = game_with(0, :handcart, [15, 17, 20, 22], 4)
  ring(edit game, 0)
  expect terms(game) == "Bess, day 5, purse 1200, pledge 400"

  rivals = townspeople(1).filter(person => person.name is "Barnaby" | "Bess" | "Otto" | "Una")
  expect rivals.map(person => "{person.tune_title()} {gaps(person, game.tower)}").sorted()
    == ["Barnaby's Jig 9", "Bess's March 5", "Otto's Rhyme 5", "Una's Waltz 6"]
}
