// Spending coins, and telling the player what came of it.
import browser
import widgets/toasts
import ../rules/building { Building }
import ../rules/pitch { Pitch }
import ../rules/streets { Street }
import ../rules/tower { Quote }
import ../rules/town { people_per_street }
import ../rules/wedding { Wedding }
import ./ropes
import ./saved

// A B♭ makes one tune whole in every town.
pub const first_purchase = 22

// The bell that the foundry is showing.
pub var selected: Pitch = first_purchase

pub fn select(bell: Pitch) {
  @selected = bell
  ropes.pull(bell)
}

// A day's ending can move the buttons under the pointer, and the player needs this long to see it.
const time_to_settle = 1s

var settled_day = saved.game.day
pub live is_settling = @settled_day != saved.game.day

// These are on the clock of events and frames. A busy page may hear of a press long after it began.
var settled_at = 0.0
var pressed_at: F64? = none

pub fn begin_press(press: PointerEvent) { @pressed_at = press.time_stamp }

// The time counts from when the new day is drawn, which may be late on a slow device.
task settle {
  run while @is_settling
  restart on saved.game.day

  if Window.is_visible() { _ = await Window.next_frame() }
  await sleep(time_to_settle)
  @settled_at = window.performance.now()
  @settled_day = saved.game.day
}

// Whether the player can have seen what they pressed. A key's click has a count of 0, and goes to
// the button that has the focus, wherever that has moved to.
pub fn is_aimed(click: PointerEvent) -> Bool {
  // A screen reader may send a click with no press before it.
  began = @pressed_at.take() else click.time_stamp
  click.click_count == 0 or not @is_settling and began >= @settled_at
}

// The buttons are disabled for anything that would be refused, so a refusal means that this tab
// hadn't yet heard of a change in another.
fn explain_refusal() {
  toasts.show("The game changed in another tab, so nothing was done.", kind: :warning)
}

pub fn order(quote: Quote, click: PointerEvent) {
  if not is_aimed(click) { return }
  known_before = saved.game.streets_known
  saved.order(quote) catch _ { return explain_refusal() }
  if quote.job.new_bell() is some(bell) { select(bell) }

  known = saved.game.streets_known
  if known > known_before {
    newcomers = (known - known_before) * people_per_street
    toasts.show(
      "It carries to {Street.all[known - 1].title}! {newcomers} more people have tunes for you."
    )
  }
}

pub fn build(building: Building, click: PointerEvent) {
  if not is_aimed(click) { return }
  saved.build(building) catch _ { explain_refusal() }

  // The pause keeps a double click from buying the next building too.
  await sleep(600ms)
}

pub fn book(seed: Int, shown: Wedding, click: PointerEvent) {
  if not is_aimed(click) { return }
  saved.book(seed, shown) catch _ { explain_refusal() }
}
