// A Tower of Bells. The rules are in rules/, what the page remembers is in state/, and what it
// shows is in views/.
import widgets/dialog
import widgets/shortcuts
import widgets/toasts
import widgets/tooltips
import ./rules/game { Game }
import ./scene/scene { Scene }
import ./sound/speaker { BrowserSpeaker, Speaker }
import ./state/click_guard
import ./state/keep_ringing
import ./state/metronome
import ./state/ropes
import ./state/saved
import ./state/shop
import ./state/stage
import ./views/foundry { Foundry }
import ./views/help { Help, Shortcut, commands }
import ./views/rack { Rack }
import ./views/request_board { RequestBoard }
import ./views/sky_score { SkyScore }
import ./views/top_bar { Overlay, TopBar }
import ./views/tune_book { TuneBook }
import ./views/unreadable_save { UnreadableSave }
import ./views/wedding_card { WeddingCard }

with Speaker = BrowserSpeaker {}

// No handler, action or task can go round `pull`, which sounds only bells that the player owns.
claim never uses Speaker.play except [ropes.pull]
claim never uses speaker.play_stroke except [ropes.pull]

// A rope is pulled only for a tune's own note, its replay, the winner's peal or a bell that's
// picked.
claim never uses ropes.pull except [stage.strike, stage.strike_again, stage.ring_peal, shop.select]

// Every request and practice is rung in a key from one of these two, which claim that it's the
// ringer's.
claim before stage.ring_through(_, ringing, _) {
  (any saved.begin returned begun { begun.ringing == ringing })
    or any saved.begin_practice returned begun { begun == ringing }
}

// A fee is only ever collected for the strokes that were really rung.
claim before saved.settle(performance) {
  any stage.ring_through returned rung { performance.ringing == rung }
}

claim never uses Game.settle except [saved.settle]

// A game is never thrown away without asking.
claim before saved.move_to_new_town() { dialog.confirm returned true }
claim never uses saved.replace_unreadable except [unreadable_save.say_yes]

// No other code can change or replace what's saved.
claim never uses Storage.set except [
  saved.save_first_game,
  saved.move_to_new_town,
  saved.replace_unreadable,
  saved.make_move,
  ropes.toggle_sound,
]

claim never uses saved.make_move except [saved.order, saved.build, saved.book, saved.settle]

// Nothing is bought by a click that may have been aimed at yesterday's page.
claim before saved.order(_) { click_guard.admit returned true }
claim before saved.build(_) { click_guard.admit returned true }
claim before saved.book(_, _) { click_guard.admit returned true }

var overlay: Overlay? = none
var listener = shortcuts.Listener()

task close_overlay {
  run while saved.is_unreadable

  @overlay = none
}

fn run(shortcut: Shortcut) {
  if saved.is_unreadable { return }
  match shortcut {
    :ring(position) => stage.perform(saved.game.requests.get(position) else return)
    :replay => stage.replay()
    :keep_ringing => keep_ringing.set(not keep_ringing.is_on)
    :tune_book => @overlay = :tune_book
    :mute => ropes.toggle_sound()
    :help => @overlay = :help
  }
}

fn hear_key(key: KeyEvent, offered: [shortcuts.Command<Shortcut>]) {
  if @listener.press(key, offered) is some(shortcut) and not key.repeat { run(shortcut) }
}

// A key never leaves a dialog, so the tune book has to listen for itself.
const tune_book_commands = commands.filter(command => command.id == :replay)

view Page() {
  <div
    class="game dark"
    class.with-wedding={saved.wedding is not none}
    class.still={metronome.still_picture.running}
    on.pointerdown={click_guard.begin_press(event)}
    on.keydown={hear_key(event, commands)}
  >
    if saved.is_unreadable {
      <UnreadableSave/>
    } else {
      <TopBar on.open={@overlay = value}/>
      <main>
        <div class="stage"><Scene/><SkyScore/></div>
        <RequestBoard/>
        if saved.wedding is some(wedding) {
          // With a new card, a press that was begun on one invitation can't end on the next.
          <WeddingCard key={wedding.person} wedding={wedding}/>
        }
        <Rack/>
        <Foundry/>
      </main>
    }
    if @overlay == :tune_book {
      <TuneBook on.close={@overlay = none} on.key={hear_key(value, tune_book_commands)}/>
    }
    if @overlay == :help { <Help on.close={@overlay = none}/> }
    <dialog.ConfirmDialog/>
    <toasts.ToastList/>
    <tooltips.Tooltips/>
  </div>
}
