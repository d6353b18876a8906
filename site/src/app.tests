import test_tabs { css, open_tab, wait }
import ./helpers { open_game, text_of }

with test_tabs

test "a first visit has three requests and a few coins" {
  tab = open_tab("/")
  expect tab.count(css(".request")) == 3
  expect text_of(tab, "header dd") == "35 | 0 lb | 0 of 36"
}

test "a tune plays through the browser's own speaker" {
  tab = open_game(hung: [22])
  tab.click("Ring Olive's Rhyme for 60 coins")
  wait(7s)
  expect text_of(tab, "#coins") == "95"
}
