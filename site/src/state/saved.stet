// The game, which is saved in the browser and is the same in every tab.
import storage
import ../rules/game { Game, Performance }
import ../rules/pitch { Pitch }
import ../rules/town { townspeople }

fn new_game() -> Game {
  seed = Random.below(1_000_000_000)
  Game(seed, townspeople(seed))
}

var first_game = new_game()
live slot = storage.slot("game", @first_game)

pub live game = @slot.value

// The seed has a value of its own, so that the tunes aren't composed again after every move.
live town_seed = @game.seed
pub live people = townspeople(@town_seed)
pub live bells = @game.tower.bells()

pub fn owns(bell: Pitch) -> Bool { @game.tower.owns(bell) }

pub fn settle(performance: Performance) {
  everyone = @people
  @slot.change(it => it.settle(performance, everyone))
}
