import test_tabs { BoundingBox, BrowserTab, css, open_blank_tab, open_tab, wait }
import ../helpers { SilentSpeaker, open_game, saved_text, text_of }
import ../rules/saves { Save, for_market, for_wedding }
import ../rules/wedding { Wedding }
import ../sound/speaker { Speaker }

with test_tabs, Speaker = SilentSpeaker {}

table Device | width: Int | height: Int {
  monitor    | 1920       | 950
  laptop     | 1280       | 800
  tablet     | 820        | 1180
}

const build_button = ".rack header button"

// The day before Cyril's invitation comes. Olive's fee of 60 would pay for the timber frame.
const before_cyril = Save {
  day: 5,
  coins: 850,
  building: :handcart,
  hung: [21, 22],
  streets_known: 2,
  delighted: [0],
  requests: [for_market(0), for_market(1), for_wedding(2)],
}

// Its last day, after which it gives way to Dot's, or lapses with none to follow.
const before_dot = Save {
  ..before_cyril,
  day: 7,
  wedding: Wedding { person: 6, day: 9 },
  inviters: [6],
}

const before_nobody = Save { ..before_dot, inviters: [1, 2, 3, 4, 5, 6, 7] }

fn open_day(device: Device, day: Save) -> BrowserTab {
  tab = open_blank_tab()
  if device == :tablet { tab.add_touch_screen() }
  tab.resize(device.width, device.height)
  tab.store(:local, "game", day.text())
  tab.visit("/")
  tab
}

// Returns as the fee is paid, after 32 ticks of 190 ms.
fn ring_olives_rhyme(tab: BrowserTab) {
  day = text_of(tab, ".requests h2")
  tab.press("1")
  wait(6070ms)
  expect text_of(tab, ".requests h2") == day
  wait(10ms)
  expect text_of(tab, ".requests h2") != day
}

// Presses whatever is now at the middle of this box.
fn press_at(tab: BrowserTab, device: Device, spot: BoundingBox) {
  (x, y) = (spot.x + spot.width / 2.0, spot.y + spot.height / 2.0)
  if device == :tablet {
    tab.finger_down(css("html"), x, y)
    tab.finger_up()
  } else {
    tab.point_at(css("html"), x, y)
    tab.pointer_down()
    tab.pointer_up()
  }
}

fn standing(tab: BrowserTab) -> Text { text_of(tab, "#coins, .when, #book, .booked, .rack h2") }

const handcart = "Your handcart 2 of 4 hooks used"

test "a click that's meant for Build doesn't book the invitation that has just come" {
  set_time_limit(120s)
  device = Device.all[each(0..3)]
  tab = open_day(device, before_cyril)
  spot = tab.bounding_box(css(build_button))
  ring_olives_rhyme(tab)

  // That's 0.05, 0.3 and 0.8 seconds after the fee.
  for time in [50ms, 250ms, 500ms] {
    wait(time)
    press_at(tab, device, spot)
    expect standing(tab) == "910 | Mill Lane, day 9, in 3 days | Book for 200 coins | {handcart}"
  }

  wait(700ms)
  press_at(tab, device, tab.bounding_box("Book for 200 coins"))
  expect standing(tab) == "710 | Mill Lane, day 9, in 3 days | Booked | {handcart}"
}

test "a click that's meant for Book doesn't book the next invitation, or build" {
  set_time_limit(120s)
  device = Device.all[each(0..3)]
  (day, card) =
    each((before_dot, "Mill Lane, day 11, in 3 days | Book for 200 coins | "), (before_nobody, ""))

  tab = open_day(device, day)
  spot = tab.bounding_box("Book for 200 coins")
  ring_olives_rhyme(tab)
  wait(300ms)
  press_at(tab, device, spot)
  expect standing(tab) == "910 | {card}{handcart}"
}

// Each button that spends coins, and what it leaves of 910.
const purchases: List<(Text, Text)> = [("#book", "710"), (build_button, "10"), ("#order", "870")]

// Cyril's invitation has just come, which on a tablet moves every one of those buttons.
fn open_as_day_ends(is_rung_here: Bool) -> BrowserTab {
  tab = open_day(:tablet, before_cyril)
  tab.click("B5")
  ring_olives_rhyme(if is_rung_here { tab } else { open_tab("/") })
  tab
}

test "whichever tab ends a day, a button that has moved takes only a press begun after a second" {
  set_time_limit(120s)
  (button, coins_left) = purchases[each(0..purchases.size)]
  tab = open_as_day_ends(is_rung_here: each(true, false))
  save = saved_text(tab)
  tab.click(css(button))
  expect text_of(tab, "#coins") == "910"

  wait(990ms)
  tab.tap(css(button))
  tab.hover(css(button))
  tab.pointer_down()
  wait(60ms)
  tab.pointer_up()
  expect saved_text(tab) == save

  tab.click(css(button))
  expect text_of(tab, "#coins") == coins_left
}

test "the keyboard needn't wait as a day ends, since its focus moves with the button" {
  set_time_limit(120s)
  (button, coins_left) = purchases[each(0..purchases.size)]
  tab = open_as_day_ends(is_rung_here: true)
  tab.press_in(css(button), each("enter", "space"))
  expect text_of(tab, "#coins") == coins_left
}

test "the buttons that spend coins are dimmed as a day ends, and not before or for long" {
  tab = open_game(coins: 300, hung: [22])
  for button in ["B5", "Ring Olive's Rhyme for 60 coins"] { tab.click(button) }
  wait(6070ms)
  expect text_of(tab, "#coins, .dimmed") == "300"
  wait(510ms)
  expect text_of(tab, ".dimmed")
    == "Book for 100 coins | Build a handcart 200 coins | Cast B5 40 coins"
  wait(1s)
  expect text_of(tab, "#coins, .dimmed") == "360"
}

test "a request can be rung as soon as a day has ended" {
  tab = open_as_day_ends(is_rung_here: true)
  tab.click(css(".wedding button"))
  expect tab.count(css(".playing")) == 1
}

test "the second passes in a hidden tab too" {
  tab = open_day(:laptop, before_cyril)
  tab.hide()
  ring_olives_rhyme(open_tab("/"))
  wait(1s)
  tab.show()
  tab.click("Book for 200 coins")
  expect text_of(tab, "#coins") == "710"
}
