// The game, which is saved in the browser and is the same in every tab.
import storage
import ../rules/building { Building }
import ../rules/game { Game, Performance }
import ../rules/pitch { Pitch, bicycle_bell }
import ../rules/requests { Request }
import ../rules/ringer { Ringing, is_ringers_key }
import ../rules/tower { Quote }
import ../rules/town { Person, townspeople }

fn new_game() -> Game {
  seed = Random.below(1_000_000_000)
  Game(seed, townspeople(seed))
}

var first_game = new_game()
live slot = storage.slot("game", @first_game)

pub live game = @slot.value

// A slot doesn't save its default, so without this a reload would draw another town. It runs only
// once, so that a tab that's left open doesn't replace what a newer version of the page saves.
task save_first_game {
  if @slot.found is not none { return }

  // A slot won't replace a save that it can't read with its own default.
  @slot.set(if @slot.is_unreadable { new_game() } else { @first_game })
}

// These parts have values of their own, so that what follows from them isn't worked out again
// after every fee.
pub live town_seed = @game.seed
live known_count = @game.people_known()
pub live streets_known = @game.streets_known
pub live tower = @game.tower

pub live people = townspeople(@town_seed)
pub live known_people: List<Person> = @people[..@known_count]
pub live bells = @tower.bells()

pub fn move_to_new_town() { @slot.set(new_game()) }

pub fn owns(bell: Pitch) -> Bool {
  claim result == (bell == bicycle_bell or @slot.value.tower.hung.has(bell))

  // The ringer goes by `bells`, so it never counts a note that the ropes wouldn't sound.
  claim result == @bells.has(bell)

  @game.tower.owns(bell)
}

pub fn order(quote: Quote) { @slot.change(it => it.order(quote)) }

pub fn build(building: Building) { @slot.change(it => it.build(building)) }

pub fn begin(request: Request) -> Performance {
  spec notes = townspeople(old @game.seed)[request.person].tune.notes
  claim result.request == request and result.ringing.notes == notes
  claim is_ringers_key(result.ringing.notes, @game.tower.bells(), result.ringing.shift)

  @game.begin(request, @people)
}

pub fn begin_practice(person: Person) -> Ringing {
  claim result.notes == person.tune.notes
  claim is_ringers_key(person.tune.notes, @game.tower.bells(), result.shift)

  Ringing(person.tune.notes, @game.tower.bells())
}

pub fn settle(performance: Performance) {
  everyone = @people
  @slot.change(it => it.settle(performance, everyone))
}
