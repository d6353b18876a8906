// Spending coins, and telling the player what came of it.
import browser
import widgets/toasts
import ../rules/building { Building }
import ../rules/pitch { Pitch }
import ../rules/streets { Street }
import ../rules/tower { Quote }
import ../rules/town { people_per_street }
import ../rules/wedding { Wedding }
import ./click_guard
import ./ropes
import ./saved

// A B♭ makes one tune whole in every town.
pub const first_purchase = 22

// The bell that the foundry is showing.
pub var selected: Pitch = first_purchase

pub fn select(bell: Pitch) {
  @selected = bell
  ropes.pull(bell)
}

// The buttons are disabled for anything that would be refused, so a refusal means that this tab
// hadn't yet heard of a change in another.
fn explain_refusal() {
  toasts.show("The game changed in another tab, so nothing was done.", kind: :warning)
}

pub fn order(quote: Quote, click: PointerEvent) {
  if not click_guard.admit(click) { return }
  known_before = saved.game.streets_known
  saved.order(quote) catch _ { return explain_refusal() }
  if quote.job.new_bell() is some(bell) { select(bell) }

  known = saved.game.streets_known
  if known > known_before {
    newcomers = (known - known_before) * people_per_street
    toasts.show(
      "It carries to {Street.all[known - 1].title}! {newcomers} more people have tunes for you."
    )
  }
}

const double_click_time = 600ms

pub fn build(building: Building, click: PointerEvent) {
  if not click_guard.admit(click) { return }
  saved.build(building) catch _ { explain_refusal() }

  // The button now offers the next building, which a double click's second half would buy. But a
  // button takes no presses until its handler has finished, so this outlasts that click.
  await sleep(double_click_time)
}

pub fn book(seed: Int, shown: Wedding, click: PointerEvent) {
  if not click_guard.admit(click) { return }
  saved.book(seed, shown) catch _ { explain_refusal() }
}
