import test_tabs { css, open_tab, role, wait }
import ./helpers { open_game, text_of }

with test_tabs

test "a first visit has three requests and a few coins" {
  tab = open_tab("/")
  expect tab.count(css(".request")) == 3
  expect text_of(tab, "header dd") == "35 | 0 lb | 0 of 36"
}

test "a tune plays through the browser's own speaker" {
  tab = open_game(hung: [22])
  tab.click("Ring Olive's Rhyme for 60 coins")
  wait(7s)
  expect text_of(tab, "#coins") == "95"
}

test "the page fits a phone and a tablet" {
  tab = open_game(coins: 12_345, building: :belfry, hung: [5, 12, 17, 19, 22], streets_known: 7)
  tab.resize(each(360, 800), 800)
  expect not tab.overflows_horizontally(css("html"))
}

test "a save that can't be read gives a new game, after a yes" {
  tab = open_game(coins: -5)
  tab.click("Start a new town")
  expect text_of(tab, "#coins") == "35" and tab.count(css(".request")) == 3
}

test "random clicking breaks nothing" {
  set_time_limit(120s)
  open_game(coins: 20_000, building: :frame, hung: [17, 20, 22], streets_known: 3)
    .run_random_steps(60)
}

test "tabbing round the page or the tune book shows every tip that a mouse could find" {
  set_time_limit(120s)
  tab = open_game()
  part = each(".game", ".tune-book")
  if part == ".tune-book" { tab.press("b") }
  var unseen = "{part} [data-tip]"
  expect tab.count(css(unseen)) > 0
  for _ in 0..50 {
    tab.press("tab")
    wait(400ms)
    for tip in tab.texts(role(:tooltip)) { unseen.add(":not([data-tip=\"{tip}\"])") }
    if tab.count(css(unseen)) == 0 { break }
  }

  expect tab.count(css(unseen)) == 0
}
