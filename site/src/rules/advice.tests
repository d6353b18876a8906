import codec
import sha256 { Sha256 }
import ./game { Game }
import ./helpers { notes_at, rung_through }
import ./offers { offers, ringers_choice }
import ./pitch { Pitch }
import ./town { townspeople }
import ./tune { Tune }

fn person_who_hums(pitches: [Pitch]) -> Person {
  tune = Tune { notes: notes_at(pitches), keynote: 0, dance: :jig }
  Person { id: 0, name: "Ada", trade: "tinker", street: :yard, tune }
}

test "a job's gain counts tunes and notes, and what's lost with a melted bell" {
  people = [person_who_hums([0, 2, 0, 2]), person_who_hums([0, 3, 3])]
  expect coverage(people, [24]) == Coverage { whole_tunes: 0, notes: 4 }
  expect gain(people, [24], :cast(22)) == Coverage { whole_tunes: 1, notes: 2 }
  expect gain(people, [24], :cast(23)) == Coverage {}
  expect gain(people, [22, 24], :recast(22, 21)) == Coverage { whole_tunes: 0, notes: -1 }
  expect gain(people, [22, 24], :melt(22)) == Coverage { whole_tunes: -1, notes: -2 }
}

// Saves up for the bell that adds most, or for the next building when there's no room for one.
fn follow_advice(edit game: Game, people: [Person]) {
  loop {
    tower = copy game.tower
    jobs = List
      .filled_by(bicycle_bell, bell => Job.cast(bell))
      .filter(job => tower.obstacle(job) is none)
    if jobs.max_by(job => gain(people[..game.people_known()], tower.bells(), job).notes)
        is some(job) {
      game.order(tower.quote(job)) catch :too_dear { return }
    } else {
      game.build(tower.building.next() else return) catch :too_dear { return }
    }
  }
}

fn ring_for_a_day(edit game: Game, people: [Person]) {
  request = ringers_choice(game, people) else panic("nobody asked")
  game.settle(rung_through(game, request, people), people)
}

test "a player who follows the advice wins in 60 to 100 days" {
  set_time_limit(120s)
  seed = each(1..=5)
  people = townspeople(seed)
  var game = Game(seed, people)
  while not game.is_won() and game.day < 100 {
    ring_for_a_day(edit game, people)
    follow_advice(edit game, people)
  }

  expect game.is_won() and game.day >= 60
}

// The fingerprint was taken from the game as it was before it had grand weddings.
test "a player who never books gets the requests and fees that there have always been" {
  set_time_limit(120s)
  var fingerprint = Sha256()
  for seed in 1..=3 {
    people = townspeople(seed)
    var game = Game(seed, people)
    for _ in 0..100 {
      for offer in offers(game, people) {
        fingerprint.add("{offer.request.person} {offer.request.occasion.name} {offer.total()}, ")
      }

      ring_for_a_day(edit game, people)
      fingerprint.add("{game.coins}\n")
      follow_advice(edit game, people)
    }
  }

  expect codec.hex(fingerprint.digest())
    == "38b7da87b8485406262a08526b7d9ed9a8db3259ba31fad467fedf5c074c7254"
}
