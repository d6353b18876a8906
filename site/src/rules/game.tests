import ./fees { Occasion }
import ./helpers { rung_through }
import ./town { townspeople }

fn game_with_coins(coins: Coins) -> Game { Game { ..Game(1, townspeople(1)), coins } }

test "a new game has three requests from the nearest street, and one is a wedding" (seed: Int) {
  requests = Game(seed, townspeople(seed)).requests
  expect Set.of(requests.map(request => request.person)).size == 3
  expect requests.all(request => request.person < 4)
  expect requests.count(request => request.occasion == :wedding) == 1
}

test "each morning three people ask, and in time everyone in the known streets does" {
  people = townspeople(1)
  var game = Game { ..Game(1, people), streets_known: each(1, 2, 9) }, askers = Set<Int>()
  for _ in 0..100 {
    game.settle(rung_through(game, game.requests[0], people), people)
    expect Set.of(game.requests.map(request => request.person)).size == 3
    expect game.requests.count(request => request.occasion == :wedding) == 1
    for request in game.requests { askers.add(request.person) }
  }

  expect askers.keys().sorted() == List.filled_by(4 * game.streets_known, id => id)
}

test "a performance is paid once" {
  people = townspeople(1)
  var game = Game(1, people)
  performance = rung_through(game, game.requests[0], people)
  game.settle(performance, people)
  expect game.day == 2 and game.coins > 35 and game.delighted.is_empty()
  expect game.settle(performance, people) fails Refusal.out_of_date
}

test "of every person and occasion, only the day's three requests are paid" {
  people = townspeople(1)
  morning = Game(1, people)
  var paid = List<Request>()
  for person in 0..population {
    for occasion in Occasion.all {
      var game = copy morning
      request = Request { person, occasion }
      game.settle(rung_through(game, request, people), people) catch NotRequested(_) { continue }
      paid.push(request)
    }
  }

  expect paid == morning.requests.sorted_by(request => request.person)
}

test "a request isn't paid for some other tune" {
  var game = game_with_coins(0)
  stranger = rung_through(game, game.requests[0], townspeople(2))
  expect game.settle(stranger, townspeople(1)) fails NotRequested {}
}

test "someone whose tune has become whole asks for it the next morning" (seed: Int) {
  people = townspeople(seed)
  var game = Game { ..Game(seed, people), coins: 100 }
  game.order(game.tower.quote(:cast(22)))
  game.start_next_day(people)
  expect game.requests[0].person == 0
  game.settle(rung_through(game, game.requests[0], people), people)
  expect game.delighted.keys() == [0]
}

test "a bell can be bought with the last coin, but not on credit" {
  var game = game_with_coins(52)
  expect game.order(game.tower.quote(:cast(21))) fails Refusal.too_dear
  expect game.build(:handcart) fails Refusal.too_dear
  game.order(game.tower.quote(:cast(22)))
  expect game.coins == 0
}

test "a street stays known after the bell that reached it is melted" {
  var game = game_with_coins(100)
  game.order(game.tower.quote(:cast(21)))
  game.order(game.tower.quote(:melt(21)))
  expect game.streets_known == 2
}

test "a saved game reads back, unless its bronze doesn't add up" {
  var game = game_with_coins(100)
  game.order(game.tower.quote(:cast(21)))
  saved = json.encode(game)
  expect json.try_decode<Game>(saved) == game
  expect json.try_decode<Game>(saved.replace(`"yard":0`, `"yard":5`)) is none
}

test "a save with the wrong number of requests, no day or a false ending can't be read" {
  saved = json.encode(game_with_coins(100))
  (right, wrong) = each(
    (`"requests":[`, `"ignored":[`),
    (`"requests":[`, `"requests":[],"ignored":[`),
    (`"requests":[`, `"requests":[{"person":0,"occasion":"market"},`),
    (`"day":1`, `"day":0`),
    (`"day":1`, `"day":1,"won_on":1`),
  )

  expect json.try_decode<Game>(saved.replace(right, wrong)) is none
}

test "lamps stay lit through every kind of job, and every building" {
  var game = Game { ..game_with_coins(20_000), delighted: Set.of<PersonId>([0, 2]) }
  for job in [tower.Job.cast(22), :recast(22, 19), :melt(19)] { game.order(game.tower.quote(job)) }
  for building in Building.all[1..] { game.build(building) }
  expect game.delighted.keys() == [0, 2]
  expect game.coins == 20_000 - 4 * (13 + 14) - 200 - 900 - 2500 - 6000
}
