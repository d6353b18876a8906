import codec
import sha256 { Sha256 }

fn different_notes(person: Person) -> Int { Set.of(person.tune.notes.map(note => note.pitch)).size }

test "every street has four people, and nobody shares a name" (seed: Int) {
  people = townspeople(seed)
  expect people.size == population
  expect people.all(person => Int(person.street) == person.id / people_per_street)
  expect Set.of(people.map(person => person.name)).size == population
}

test "the nearest tunes need two or three bells, and most of the farthest need eight" (seed: Int) {
  people = townspeople(seed)
  expect people[..4].all(person => 2 <= different_notes(person) <= 3)
  expect people[32..].count(person => different_notes(person) >= 8) >= 3
}

// The composer keeps its best draft, which in a rare town leaves out several notes of the scale.
expect townspeople(248)[32..].map(different_notes) == [7, 11, 11, 11]

fn written_out(person: Person) -> Text {
  notes = person.tune.notes.map(note => "{note.pitch}:{note.ticks}").join(" ")
  "{person.name}, {person.tune.dance.name} on {person.tune.keynote}, {notes}"
}

// A save holds only its town's seed. If this fails, people's saved games would have other tunes, so
// don't update what it expects. Add a composer's version to Game, and keep this one for old saves.
test "a saved seed still gives the people and the tunes that it always has" {
  set_time_limit(120s)
  expect written_out(townspeople(1)[0])
    == "Olive, rhyme on 3, 5:2 3:1 5:1 3:1 5:1 3:2 3:2 5:1 3:1 5:4 5:2 3:1 5:1 3:1 5:1 3:2 5:2 3:1 5:1 3:4"

  var fingerprint = Sha256()
  for seed in List.filled_by(100, i => i * 10_101_010) + [1, 999_999_999] {
    for person in townspeople(seed) { fingerprint.add("{written_out(person)}\n") }
  }

  expect codec.hex(fingerprint.digest())
    == "454f64a9e659521b7315110535f65bd640dd2f48b2b7d5b42571ca52d443b56e"
}
