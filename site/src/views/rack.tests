import test_tabs { css, wait }
import ../helpers { SilentSpeaker, bells_heard, open_game, open_ottos_invitation, text_of }
import ../sound/speaker { Speaker }

with test_tabs, Speaker = SilentSpeaker {}

test "each key says what its bell would cost and unlock" {
  tab = open_game()
  expect tab.texts(css(".bell-key:not(.locked)")) == [
    "G5 100 coins +street",
    "A♭5 80 coins +street",
    "A5 64 coins +1 tune",
    "B♭5 52 coins +1 tune",
    "B5 40 coins",
    "C6 yours",
  ]
  expect tab.texts(css(".price"))[0] == "8,192 coins"
}

test "a bell that finishes no tune and reaches no new street shows the notes that it fills in" {
  tab = open_game(streets_known: 2)

  // A semitone below the bicycle bell suits only Otto's Rhyme, whose second comes five times.
  expect text_of(tab, "#hint-23") == "40 coins +5 ♪"
}

test "pressing every key sounds only the bells that are owned" {
  tab = open_game(hung: [19, 22])
  for bell in 0..=24 { tab.click(css(".bell-key", showing: note_name(bell))) }
  expect bells_heard() == [19, 22, 24]
}

test "a double click builds one building, which has more hooks and bears deeper bells" {
  tab = open_game(coins: 5000, hung: [22])
  tab.double_click(css(".rack header button"))
  expect text_of(tab, ".rack h2") == "Your handcart 1 of 4 hooks used"
  expect text_of(tab, ".rack header p") == "7 hooks, down to B♭4"
  expect text_of(tab, ".rack header button") == "Build a timber frame 900 coins"
  expect text_of(tab, "#coins") == "4,800" and tab.count(css(".locked")) == 15
}

test "the great tower bears every bell, and leaves nothing more to build" {
  tab = open_game(coins: 6000, building: :belfry, hung: [22])
  tab.click(css(".rack header button"))
  expect text_of(tab, "#coins, .rack h2") == "0 | Your great tower 1 of 24 hooks used"
  expect tab.count(css(".locked, .rack header button")) == 0
}

test "a building can't be bought on credit" {
  expect open_game(coins: 199).is_disabled(css(".rack header button"))
}

test "the rack marks a wedding's bronze bells, hung or not, while its invitation stands" {
  tab = open_game(hung: [22])
  var marks: List<Text> = [text_of(tab, ".marked b")]
  for _ in 2..=4 {
    tab.press("3")
    wait(10s)
    marks.push(text_of(tab, ".marked b"))
  }

  // Juno invites on day 2. Mabel does on day 4, and her other note is the bicycle bell's.
  expect marks == ["", "A♭5 | B♭5", "A♭5 | B♭5", "A5"]
  expect text_of(tab, "#hint-21") == "64 coins +1 tune for the grand wedding"
}

test "the marks show which bell to recast when every hook is taken" {
  tab = open_game(building: :handcart, hung: [15, 17, 20, 22], streets_known: 4)
  tab.press("3")
  wait(7s)
  expect text_of(tab, ".terms h2, .purse b, .lacks")
    == "Bess's grand wedding | purse of 1,200 | pledge of 400 | Lacks G5"
  expect text_of(tab, ".marked b") == "F5 | G5 | A♭5 | B♭5"
}

test "a new building can move the marks, but leaves the wedding's terms" {
  tab = open_ottos_invitation()
  terms = text_of(tab, ".terms")
  expect text_of(tab, ".marked b") == "A5 | B5"
  tab.click(css(".rack header button"))
  expect text_of(tab, ".lacks, .marked b") == "Lacks B5 | A♭5 | B♭5 | B5"
  expect text_of(tab, ".terms") == terms
}
