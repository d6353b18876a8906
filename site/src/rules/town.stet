// The townspeople and their tunes, which all follow from the town's seed. That's all that a save
// holds of them, so a seed has to go on giving the same town, which town.tests checks.
import random
import ./composer { Scale, compose }
import ./streets { Street }
import ./tune { Tune }

pub const people_per_street = 4
pub const population = 36

// People are numbered street by street, from the nearest.
pub type PersonId = Int where 0 <= it < population

pub data Person { key id: PersonId, name: Text, trade: Text, street: Street, tune: Tune }

pub fn Person.tune_title(self) -> Text { "{@name}'s {@tune.dance.title}" }

const names: List<Text> = [
  "Ada", "Agnes", "Alfie", "Amos", "Barnaby", "Bess", "Caleb", "Clara", "Cyril", "Dinah", "Dot",
  "Edith", "Eli", "Ezra", "Fern", "Finn", "Greta", "Gus", "Hattie", "Hugo", "Ida", "Ivo", "Jonah",
  "Juno", "Kit", "Lena", "Mabel", "Milo", "Ned", "Nell", "Olive", "Otto", "Pearl", "Pip", "Rosa",
  "Rufus", "Sal", "Silas", "Tilly", "Toby", "Una", "Vera", "Wat", "Winnie",
]

table trades(street: Street) -> List<Text> {
  :yard    => ["tinker", "sweep", "goose herd", "cobbler"]
  :mill    => ["miller", "baker", "carter", "thatcher"]
  :fish    => ["eel catcher", "net mender", "boatwright", "cooper"]
  :market  => ["cheesemonger", "innkeeper", "grocer", "town crier"]
  :weavers => ["weaver", "dyer", "lacemaker", "hatter"]
  :orchard => ["beekeeper", "cider maker", "teacher", "midwife"]
  :silver  => ["silversmith", "clockmaker", "apothecary", "banker"]
  :abbey   => ["organist", "librarian", "herbalist", "astronomer"]
  :castle  => ["falconer", "dancing master", "chancellor", "monarch"]
}

// Tastes grow grander up the hill, from two-note calls to wide tunes that stray from their key.
table scales(street: Street) -> List<Scale> {
  :yard    => [[0, 2], [0, 2, 4], [0, 3], [-3, 0, 2]]
  :mill    => [[0, 2, 3], [0, 2, 4, 7], [-3, 0, 2, 4], [-5, -3, 0, 2]]
  :fish    => [[0, 2, 4, 5, 7], [0, 2, 4, 7, 9], [-2, 0, 3, 5, 7], [-5, 0, 2, 4]]
  :market  => [[0, 2, 3, 5, 7], [-5, -3, 0, 2, 4], [0, 2, 4, 5, 7, 9], [-1, 0, 2, 4, 5, 7]]
  :weavers => [
    [-5, -3, 0, 2, 4, 7],
    [-2, 0, 2, 3, 5, 7],
    [0, 2, 4, 5, 7, 9, 12],
    [-5, -1, 0, 2, 3, 5],
  ]
  :orchard => [
    [-5, -3, -1, 0, 2, 4, 5, 7], [0, 2, 3, 5, 7, 9, 10, 12],
    [-2, 0, 2, 4, 5, 7, 9, 10], [-5, -3, 0, 2, 4, 7, 9, 12],
  ]
  :silver  => [
    [-1, 0, 2, 3, 5, 7, 8], [-1, 0, 2, 4, 5, 6, 7, 9],
    [-5, -3, -1, 0, 2, 4, 5, 7, 9, 12], [-5, -2, 0, 2, 3, 5, 7, 8, 10, 12],
  ]
  :abbey   => [
    [-5, -4, -1, 0, 2, 3, 5, 7, 8], [-5, -3, -2, -1, 0, 2, 4, 5, 7, 9],
    [-5, -2, 0, 2, 3, 5, 7, 9, 10, 12, 14], [-8, -5, -3, -1, 0, 2, 4, 5, 7, 9, 12],
  ]
  :castle  => [
    [-8, -5, -3, 0, 2, 4, 7, 9, 12, 14],
    [-5, -3, -1, 0, 2, 3, 4, 5, 6, 7, 9],
    [-9, -5, -4, -1, 0, 2, 3, 5, 7, 8, 12],
    [-12, -8, -5, -3, -1, 0, 2, 4, 5, 7, 9, 12],
  ]
}

pub fn townspeople(seed: Int) -> List<Person> {
  var rng = random.new(seed), people = List<Person>()
  chosen_names = rng.sample(names, population)
  for street in Street.all {
    for i, scale in scales(street) {
      id = people.size
      tune = compose(edit rng, scale)
      people.push(Person { id, name: chosen_names[id], trade: trades(street)[i], street, tune })
    }
  }

  people
}
