fn tower_after(jobs: [Job]) -> Tower {
  var tower = Tower()
  for job in jobs { tower.work(tower.quote(job)) }
  tower
}

expect Tower().bells() == [24]

test "recasting loses a tenth of the old bell, rounded up, and leaves the rest in the yard" {
  var tower = tower_after([:cast(19)])
  quote = tower.quote(:recast(19, 22))
  expect quote == Quote { job: :recast(19, 22), lost: 3, bought: 0, yard_after: 9 }
  tower.work(quote)
  expect tower.bells() == [22, 24]
  expect (tower.bought, tower.yard, tower.lost) == (25, 9, 3)
}

test "recasting to a deeper bell buys only what's short" {
  quote = tower_after([:cast(22)]).quote(:recast(22, 19))
  expect (quote.lost, quote.bought, quote.yard_after, quote.price()) == (2, 14, 0, 56)
}

test "melting loses a fifth, and the next casting uses what's left" {
  tower = tower_after([:cast(22), :melt(22)])
  expect (tower.yard, tower.lost) == (10, 3)
  expect tower.quote(:cast(19)).bought == 15
}

test "jobs that can't be done are refused" {
  expect tower_after([:melt(22)]) fails Refusal.not_owned
  expect tower_after([:cast(22), :cast(22)]) fails Refusal.already_owned
  expect tower_after([:cast(22), :recast(22, 22)]) fails Refusal.already_owned
  expect tower_after([:cast(18)]) fails Refusal.too_heavy
  expect tower_after([:cast(22), :cast(21), :cast(20)]) fails Refusal.no_hook
}

test "a bell can be recast when every hook is taken" {
  expect tower_after([:cast(22), :cast(21), :recast(21, 20)]).bells() == [20, 22, 24]
}

test "a quote is refused once the yard has changed" {
  var tower = tower_after([:cast(22), :cast(21)])
  quote = tower.quote(:recast(22, 19))
  tower.work(tower.quote(:melt(21)))
  expect tower.work(quote) fails Refusal.out_of_date
}

test "buildings go up one at a time" {
  var tower = Tower()
  expect tower.move_to(:frame) fails Refusal.out_of_date
  tower.move_to(:handcart)
  expect tower.obstacle(:cast(15)) is none
  expect tower.move_to(:handcart) fails Refusal.out_of_date
}
