import test_tabs { BrowserTab, css, open_blank_tab, open_tab, wait }
import ../helpers { SilentSpeaker, bells_heard, open_game, open_save, saved_text, text_of }
import ../sound/speaker { Speaker }

with test_tabs, Speaker = SilentSpeaker {}

fn board(tab: BrowserTab) -> Text { text_of(tab, ".requests h2, .request h3, .covered") }

fn is_asking(tab: BrowserTab) -> Bool {
  text_of(tab, "h2, main, dialog button") == "Your saved game can't be read | Start a new town"
}

fn say_yes_to(unreadable: Str) -> BrowserTab {
  tab = open_save(unreadable)
  tab.click("Start a new town")
  tab
}

test "a reload before the first fee leaves the same day to be rung in the same town" {
  tab = if each(true, false) { open_tab("/") } else { say_yes_to("not a game") }
  first_seen = board(tab)
  tab.reload()
  expect board(tab) == first_seen

  tab.click(css(".wedding button"))
  wait(1s)
  tab.reload()
  expect board(tab) == first_seen and text_of(tab, "#coins") == "35"
}

test "two tabs on a first visit are in the same town" {
  (first, second) = (open_tab("/"), open_tab("/"))
  expect board(first) == board(second)
  expect board(first) != board(open_tab("/", browser: "someone else's"))
}

test "opening the page leaves a saved game as it was" {
  tab = open_game(coins: 500, hung: [22])
  before = saved_text(tab)
  expect text_of(open_tab("/"), "#coins") == "500"
  expect saved_text(tab) == before
}

test "a save that can't be read is set aside, and not lost" {
  expect say_yes_to("not a game").stored(:local, "game.unread") == "not a game"
}

test "a save with no requests gives a new game, which can be played" {
  tab = say_yes_to(`{"seed":1}`)
  expect tab.count(css(".request")) == 3
  tab.click(css(".wedding button"))
  wait(15s)
  expect text_of(tab, ".requests h2") == "Requests, day 2"
}

test "a browser that has no room to save can still play" {
  tab = open_blank_tab()
  tab.set_storage_full(true)
  tab.visit("/")
  tab.click(css(".wedding button"))
  wait(15s)
  expect text_of(tab, ".requests h2") == "Requests, day 2"
}

test "a fee is added to what another tab has spent during the tune" {
  (ringer, buyer) = (open_game(coins: 300), open_tab("/"))
  ringer.click("Ring Olive's Rhyme for 20 coins")
  wait(1s)
  buyer.click(css(".rack header button"))
  wait(7s)
  for tab in [ringer, buyer] {
    expect text_of(tab, "#coins, .rack h2") == "120 | Your handcart 0 of 4 hooks used"
  }
}

test "a tune from the old town isn't paid in the new one that another tab has moved to" {
  (ringer, mover) = (open_game(hung: [22]), open_tab("/"))
  ringer.click("Ring Olive's Rhyme for 60 coins")
  mover.click("New town")
  mover.click("Start over")
  wait(7s)
  expect text_of(ringer, ".sky-score h2") == "One bicycle bell, and a town full of tunes"
  expect text_of(ringer, "header dd") == "35 | 0 lb | 0 of 36" and board(ringer) == board(mover)
}

test "every tab asks about a save that can't be read, until one of them says yes" {
  first = open_game()
  first.click("Keep ringing")
  wait(2s)
  first.store(:local, "game", "garbage")
  heard_so_far = bells_heard()
  second = open_tab("/")
  expect is_asking(first) and is_asking(second)

  wait(1m)
  for tab in [first, second] {
    for key in ["1", "k", "escape", "escape", "enter", "space"] { tab.press(key) }
  }

  second.reload()
  expect is_asking(first) and is_asking(second)
  expect saved_text(first) == "garbage" and first.stored(:local, "game.unread") is none

  second.click("Start a new town")
  wait(1m)
  for tab in [first, second] {
    expect text_of(tab, "#coins, .requests h2") == "35 | Requests, day 1"
    expect not tab.is_checked("Keep ringing")
  }

  expect board(first) == board(second) and bells_heard() == heard_so_far
  expect first.stored(:local, "game.unread") == "garbage"
}

test "any kind of save that can't be read is asked about, and left as it is" {
  text = each("", " ", "null", "[]", `{"seed":1}`, `{"seed":1,"coi`)
  tab = open_save(text)
  expect is_asking(tab) and saved_text(tab) == text
}

test "if the save can be read again, its game is back, with nothing left going on" {
  set_time_limit(120s)
  tab = if each(true, false) { open_tab("/") } else { open_game(coins: 500, hung: [22]) }
  (text, screen) = (saved_text(tab), tab.screen())
  tab.click("Keep ringing")
  wait(2s)
  tab.click(each("Help", "New town"))
  tab.store(:local, "game", "garbage")
  heard_so_far = bells_heard()
  wait(15s)
  expect is_asking(tab)

  tab.store(:local, "game", text)
  tab.hover(css("h1"))  // Left on a button, the pointer would bring up its tip.
  wait(15s)
  expect tab.screen() == screen and bells_heard() == heard_so_far
}

test "no move replaces an unreadable save that its tab hasn't heard of" {
  set_time_limit(120s)
  tab = open_game(coins: 500)
  tab.store(:local, "game", "garbage", is_heard: false)
  presses: List<Text> = each(
    ["#order"],
    [".rack header button"],
    [".wedding button"],
    [`[aria-label="New town"]`, "dialog .danger"],
  )

  for button in presses { tab.click(css(button)) }
  wait(15s)
  expect saved_text(tab) == "garbage" and is_asking(tab)
}

test "a yes doesn't replace a game that its tab hasn't heard of" {
  tab = open_game(coins: 500)
  text = saved_text(tab)
  tab.store(:local, "game", "garbage")
  tab.store(:local, "game", text, is_heard: false)
  tab.click("Start a new town")
  expect saved_text(tab) == text and text_of(tab, "#coins") == "500"
}

test "with no room to set a save aside, a yes leaves it there and the new town can be played" {
  tab = open_save("garbage")
  tab.set_storage_full(true)
  tab.click("Start a new town")
  for _ in 0..2 {
    tab.press("1")
    wait(15s)
  }

  expect text_of(tab, ".requests h2") == "Requests, day 3"
  expect saved_text(tab) == "garbage"

  // That yes was for this text alone.
  tab.set_storage_full(false)
  is_heard = each(true, false)
  tab.store(:local, "game", "other garbage", is_heard: is_heard)
  expect tab.is_visible("Start a new town") == is_heard
  tab.press("1")
  wait(15s)
  expect saved_text(tab) == "other garbage" and tab.is_visible("Start a new town")
}

test "a tab whose last move couldn't be saved still asks, when the save turns unreadable" {
  tab = open_game()
  tab.set_storage_full(true)
  tab.press("1")
  wait(15s)
  tab.set_storage_full(false)
  tab.store(:local, "game", "garbage", is_heard: each(true, false))
  tab.press("1")
  wait(15s)
  expect saved_text(tab) == "garbage" and tab.is_visible("Start a new town")
  tab.click("Start a new town")
  expect tab.stored(:local, "game.unread") == "garbage" and board(tab) == board(open_tab("/"))
}
