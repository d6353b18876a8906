// The game, which is saved in the browser and is the same in every tab.
import storage
import ../rules/building { Building }
import ../rules/game { Game, Performance }
import ../rules/pitch { Pitch }
import ../rules/tower { Quote }
import ../rules/town { Person, townspeople }

fn new_game() -> Game {
  seed = Random.below(1_000_000_000)
  Game(seed, townspeople(seed))
}

var first_game = new_game()
live slot = storage.slot("game", @first_game)

pub live game = @slot.value

// A slot doesn't save its default, so without this a reload would draw another town. It runs only
// once, so that a tab that's left open doesn't replace what a newer version of the page saves.
task save_first_game {
  if @slot.found is not none { return }

  // A slot won't replace a save that it can't read with its own default.
  @slot.set(if @slot.is_unreadable { new_game() } else { @first_game })
}

// These parts have values of their own, so that what follows from them isn't worked out again
// after every fee.
live town_seed = @game.seed
live known_count = @game.people_known()
pub live streets_known = @game.streets_known
pub live tower = @game.tower

pub live people = townspeople(@town_seed)
pub live known_people: List<Person> = @people[..@known_count]
pub live bells = @tower.bells()

pub fn move_to_new_town() { @slot.set(new_game()) }

pub fn owns(bell: Pitch) -> Bool { @game.tower.owns(bell) }

pub fn order(quote: Quote) { @slot.change(it => it.order(quote)) }

pub fn build(building: Building) { @slot.change(it => it.build(building)) }

pub fn settle(performance: Performance) {
  everyone = @people
  @slot.change(it => it.settle(performance, everyone))
}
