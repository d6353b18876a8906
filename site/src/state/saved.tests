import test_tabs { BrowserTab, css, open_blank_tab, open_tab, wait }
import ../helpers { SilentSpeaker, open_game, open_save, text_of }
import ../sound/speaker { Speaker }

with test_tabs, Speaker = SilentSpeaker {}

fn board(tab: BrowserTab) -> Text { text_of(tab, ".requests h2, .request h3, .covered") }

test "a reload before the first fee leaves the same day to be rung in the same town" {
  tab = if each(true, false) { open_tab("/") } else { open_save("not a game") }
  first_seen = board(tab)
  tab.reload()
  expect board(tab) == first_seen

  tab.click(css(".wedding button"))
  wait(1s)
  tab.reload()
  expect board(tab) == first_seen and text_of(tab, "#coins") == "35"
}

test "two tabs on a first visit are in the same town" {
  (first, second) = (open_tab("/"), open_tab("/"))
  expect board(first) == board(second)
  expect board(first) != board(open_tab("/", browser: "someone else's"))
}

test "opening the page leaves a saved game as it was" {
  tab = open_game(coins: 500, hung: [22])
  before = tab.stored(:local, "game")
  expect text_of(open_tab("/"), "#coins") == "500"
  expect tab.stored(:local, "game") == before
}

test "a save that can't be read is set aside, and not lost" {
  expect open_save("not a game").stored(:local, "game.unread") == "not a game"
}

test "a save with no requests gives a new game, which can be played" {
  tab = open_save(`{"seed":1}`)
  expect tab.count(css(".request")) == 3
  tab.click(css(".wedding button"))
  wait(15s)
  expect text_of(tab, ".requests h2") == "Requests, day 2"
}

test "a browser that has no room to save can still play" {
  tab = open_blank_tab()
  tab.set_storage_full(true)
  tab.visit("/")
  tab.click(css(".wedding button"))
  wait(15s)
  expect text_of(tab, ".requests h2") == "Requests, day 2"
}

test "a fee is added to what another tab has spent during the tune" {
  (ringer, buyer) = (open_game(coins: 300), open_tab("/"))
  ringer.click("Ring Olive's Rhyme for 20 coins")
  wait(1s)
  buyer.click(css(".rack header button"))
  wait(7s)
  for tab in [ringer, buyer] {
    expect text_of(tab, "#coins, .rack h2") == "120 | Your handcart 0 of 4 hooks used"
  }
}

test "a tune from the old town isn't paid in the new one that another tab has moved to" {
  (ringer, mover) = (open_game(hung: [22]), open_tab("/"))
  ringer.click("Ring Olive's Rhyme for 60 coins")
  mover.click("New town")
  mover.click("Start over")
  wait(7s)
  expect text_of(ringer, ".sky-score h2") == "One bicycle bell, and a town full of tunes"
  expect text_of(ringer, "header dd") == "35 | 0 lb | 0 of 36" and board(ringer) == board(mover)
}
