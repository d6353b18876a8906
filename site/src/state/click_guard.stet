// Stops stray clicks from spending coins. A day's ending can move the buttons under the pointer, so
// the guard goes up until the player has had time to see that.
import browser
import ./saved

const time_to_see = 1s

var day_seen = saved.game.day
pub live is_up = @day_seen != saved.game.day

// These are on the clock of events and frames. A busy page may hear of a press long after it began.
var lowered_at = 0.0
var pressed_at: F64? = none

pub fn begin_press(press: PointerEvent) { @pressed_at = press.time_stamp }

// The time counts from when the new day is drawn, which may be late on a slow device.
task lower {
  run while @is_up
  restart on saved.game.day

  if Window.is_visible() { _ = await Window.next_frame() }
  await sleep(time_to_see)
  @lowered_at = window.performance.now()
  @day_seen = saved.game.day
}

// Uses up the press that led to this click, so call it once for each. Returns false if the player
// can't have seen what they pressed.
pub fn admit(click: PointerEvent) -> Bool {
  // A screen reader may send a click with no press before it.
  began = @pressed_at.take() else click.time_stamp

  // A key's click has a count of 0, and goes to the button that has the focus, wherever that is
  // now.
  click.click_count == 0 or not @is_up and began >= @lowered_at
}
