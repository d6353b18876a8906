fn different_notes(person: Person) -> Int { Set.of(person.tune.notes.map(note => note.pitch)).size }

test "every street has four people, and nobody shares a name" (seed: Int) {
  people = townspeople(seed)
  expect people.size == population
  expect people.all(person => Int(person.street) == person.id / people_per_street)
  expect Set.of(people.map(person => person.name)).size == population
}

test "the nearest tunes need two or three bells, and the farthest at least eight" (seed: Int) {
  people = townspeople(seed)
  expect people[..4].all(person => 2 <= different_notes(person) <= 3)
  expect people[32..].all(person => different_notes(person) >= 8)
}
