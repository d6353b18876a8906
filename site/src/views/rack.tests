import test_tabs { css }
import ../helpers { SilentSpeaker, bells_heard, open_game, text_of }
import ../sound/speaker { Speaker }

with test_tabs, Speaker = SilentSpeaker {}

test "each key says what its bell would unlock" {
  tab = open_game()

  // A fourth adds Hugo's five low notes, and a major third adds Juno's seven keynotes.
  expect text_of(tab, ".bell-key:not(.locked)")
    == "G5 +5 ♪ | A♭5 +7 ♪ | A5 +1 tune | B♭5 +1 tune | B5 | C6 yours"
}

test "pressing every key sounds only the bells that are owned" {
  tab = open_game(hung: [19, 22])
  for bell in 0..=24 { tab.click(css(".bell-key", showing: note_name(bell))) }
  expect bells_heard() == [19, 22, 24]
}

test "a double click builds one building, which has more hooks and bears deeper bells" {
  tab = open_game(coins: 5000, hung: [22])
  tab.double_click(css(".rack header button"))
  expect text_of(tab, ".rack h2") == "Your handcart 1 of 4 hooks used"
  expect text_of(tab, "#coins") == "4,800" and tab.count(css(".locked")) == 15
}

test "a building can't be bought on credit" {
  expect open_game(coins: 199).is_disabled(css(".rack header button"))
}
