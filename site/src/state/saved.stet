// The game, which is saved in the browser and is the same in every tab.
import json
import storage
import ../rules/building { Building }
import ../rules/game { Game, Performance }
import ../rules/pitch { Pitch, bicycle_bell }
import ../rules/requests { Request }
import ../rules/ringer { Ringing, is_ringers_key }
import ../rules/tower { Quote, Refusal }
import ../rules/town { Person, townspeople }
import ../rules/wedding { Wedding }

fn new_game() -> Game {
  seed = Random.below(1_000_000_000)
  Game(seed, townspeople(seed))
}

var first_game = new_game()
live slot = storage.slot("game", @first_game)

pub live game = @slot.value

// The slot's own `is_unreadable` stops following other tabs once one of its saves has failed.
fn unreadable_text() -> Text? {
  text = try Storage.get(:local, "game")
  if json.try_decode<Game>(text) is none { text } else { none }
}

// While this is true, `game` is only a stand-in, which mustn't be shown or played.
pub var is_unreadable = unreadable_text() is not none

// Text that the player has agreed to replace, but that a full browser couldn't set aside.
var given_up: Text? = none

// A slot would save over text that it can't read, and a tab that was frozen may not have heard of
// that text. So every move looks again first.
fn may_save() -> Bool {
  @slot.read_again()
  text = unreadable_text()
  if text != @given_up { @given_up = none }
  @is_unreadable = text is not none and @given_up is none
  not @is_unreadable
}

live other_tabs = storage.watch("game", on.outside_change: _ = may_save())

// A slot doesn't save its default, so without this a reload would draw another town. It runs only
// once, so that a tab that's left open doesn't replace what a newer version of the page saves.
task save_first_game {
  if @slot.found is none and not @is_unreadable { @slot.set(@first_game) }
}

// These parts have values of their own, so that what follows from them isn't worked out again
// after every fee.
pub live town_seed = @game.seed
live known_count = @game.people_known()
pub live streets_known = @game.streets_known
pub live tower = @game.tower
pub live wedding = @game.wedding

pub live people = townspeople(@town_seed)
pub live known_people: List<Person> = @people[..@known_count]
pub live bells = @tower.bells()

pub fn move_to_new_town() {
  if may_save() { @slot.set(new_game()) }
}

// The slot sets the old text aside. If another tab has already said yes, its game is kept.
pub fn replace_unreadable() {
  if may_save() { return }
  @slot.set(new_game())
  @given_up = unreadable_text()
  @is_unreadable = false
}

pub fn owns(bell: Pitch) -> Bool {
  claim result == (bell == bicycle_bell or @slot.value.tower.hung.has(bell))

  // The ringer goes by `bells`, so it never counts a note that the ropes wouldn't sound.
  claim result == @bells.has(bell)

  @game.tower.owns(bell)
}

fn make_move<E>(change: pure fn(edit Game) fails E) {
  if not may_save() { fail Refusal.out_of_date }
  @slot.change(change)
}

pub fn order(quote: Quote) { make_move(it => it.order(quote)) }

pub fn build(building: Building) { make_move(it => it.build(building)) }

pub fn book(seed: Int, shown: Wedding) { make_move(it => it.book(seed, shown)) }

pub fn begin(request: Request) -> Performance {
  spec notes = townspeople(old @game.seed)[request.person].tune.notes
  claim result.request == request and result.ringing.notes == notes
  claim is_ringers_key(result.ringing.notes, @game.tower.bells(), result.ringing.shift)

  @game.begin(request, @people)
}

pub fn begin_practice(person: Person) -> Ringing {
  claim result.notes == person.tune.notes
  claim is_ringers_key(person.tune.notes, @game.tower.bells(), result.shift)

  Ringing(person.tune.notes, @game.tower.bells())
}

pub fn settle(performance: Performance) {
  everyone = @people
  make_move(it => it.settle(performance, everyone))
}
