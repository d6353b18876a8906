import test_tabs { BrowserTab, css, open_tab, role, wait }
import ../helpers {
  SilentSpeaker, bells_heard, open_game, polka_bells, saved_text, score_in, text_of,
}
import ../sound/speaker { Speaker }

with test_tabs, Speaker = SilentSpeaker {}

test "the book lists the unheard tunes first, with their gaps and the bells that they lack" {
  tab = open_game(hung: [22], delighted: [0])
  tab.click("Tune book")
  expect text_of(tab, ".tune-title")
    == "Hugo's Polka | Mabel's Waltz | Juno's Polka | Olive's Rhyme"
  expect score_in(tab, "tr:has(.lamp)") == "o".repeat(20)
  expect tab.count(css("dialog .silent")) == 5 + 6 + 7
  expect text_of(tab, ".gaps") == "5 | 6 | 7 | 0"
  expect text_of(tab, ".lacking:not(:empty)") == "G5 | A5 | A♭5"
  expect text_of(tab, ".summary")
    == "Your bells can ring 1 of these 4 tunes whole. Deeper bells would bring in 32 more."
}

test "practice is heard, but earns nothing and lights no lamp" {
  tab = open_game(hung: [22])
  tab.click("Tune book")
  tab.click("Practice Olive's Rhyme")
  wait(7s)
  tab.click("Close")
  expect bells_heard().size == 20 and tab.count(css(".coin")) == 0
  expect text_of(tab, "header dd") == "35 | 0 lb | 0 of 36"
}

test "a request cuts practice short" {
  tab = open_game()
  tab.click("Tune book")
  tab.click("Practice Olive's Rhyme")
  tab.press("escape")
  tab.click("Ring Juno's Polka for 16 coins")
  wait(7s)
  expect bells_heard().size == 1 + 8 and text_of(tab, ".sky-score h2") == "Juno's Polka"
}

test "one practice cuts another short" {
  tab = open_game(hung: [22])
  for button in ["Tune book", "Practice Olive's Rhyme"] { tab.click(button) }
  wait(500ms)
  expect bells_heard() == [24, 22]
  tab.click("Practice Juno's Polka")
  wait(7s)
  expect bells_heard()[2..] == polka_bells
  expect text_of(tab, "#coins, .outcome") == "35 | 13 of 20 notes rang. It was only practice."
}

test "nothing can be practiced until a request is over" {
  tab = open_game(hung: [22])
  for button in ["Ring Juno's Polka for 26 coins", "Tune book"] { tab.click(button) }

  // The polka has 32 ticks of 180 ms.
  for (time, disabled) in [(0ms, 4), (5750ms, 4), (10ms, 0)] {
    wait(time)
    expect tab.count(css("td button")) == 4 and tab.count(css("td button:disabled")) == disabled
  }

  tab.reload()
  expect text_of(tab, "#coins, .sky-score h2") == "61 | Welcome back"
}

test "sorting by street goes up the hill" {
  tab = open_game(streets_known: 3)
  tab.click("Tune book")
  tab.click(css("th button", showing: "Street"))
  expect tab.texts(css(".tune-title"))[3..5] == ["Hugo's Polka", "Otto's Rhyme"]
}

test "no tune's drawing or button is cut off" {
  tab = open_game()
  tab.click("Tune book")
  (book, button) = (tab.bounding_box(css("dialog")), tab.bounding_box("Practice Olive's Rhyme"))
  expect button.x + button.width < book.x + book.width - 20.0
  expect not tab.overflows_horizontally(css("td:has(.drawing)"))
}

test "the book follows a request or practice as it's rung, and then shows the bells as they are" {
  set_time_limit(120s)
  (tab, founder) = (open_game(coins: 100), open_tab("/"))
  presses: List<Text> =
    each(["Ring Olive's Rhyme for 20 coins", "Tune book"], ["Tune book", "Practice Olive's Rhyme"])

  for button in presses { tab.click(button) }
  wait(500ms)
  founder.click(css("#order"))
  expect score_in(tab, "tr:has(.heard)") == "o.oooooooooooooooooo"
  wait(7s)
  expect tab.count(css("dialog .silent")) == 5 + 6 + 7
}

fn fix_for(tab: BrowserTab, title: Str) -> Text {
  text_of(tab, "tr:has([aria-label=\"Practice {title}\"]) .fix")
}

test "the cheapest fix is a heavier bell, if that saves a building" {
  tab = open_game(building: :handcart, hung: [15, 16, 17], streets_known: 4)
  tab.click("Tune book")
  expect fix_for(tab, "Otto's Rhyme") == "F♯5 128 coins"
}

test "a fix names the building that it needs, and its cost includes those on the way" {
  tab = open_game(hung: [20, 22], streets_known: 2)
  tab.click("Tune book")
  expect fix_for(tab, "Mabel's Waltz") == "B5 240 coins with a handcart"
  expect fix_for(tab, "Dot's Polka") == "F5 G5 A5 1,424 coins with a timber frame"
  expect fix_for(tab, "Olive's Rhyme") == ""
}

test "the columns that the book is sorted by have no numbers" {
  tab = open_game()
  tab.click("Tune book")
  expect text_of(tab, "th:has(button)") == "Tune | Street | Gaps | Heard whole"
}

fn practice_junos_polka() -> BrowserTab {
  tab = open_game(
    building: :belfry,
    hung: [5, 7, 9, 10, 12, 14, 16, 17, 19, 21, 22],
    streets_known: 7,
  )
  for button in ["Tune book", "Practice Juno's Polka"] { tab.click(button) }
  tab
}

test "R replays a practice once it's over, and leaves the book open and the save as it was" {
  set_time_limit(120s)
  tab = practice_junos_polka()
  save = saved_text(tab)
  wait(1s)
  tab.press("r")
  wait(5s)
  practiced = bells_heard()
  expect practiced.size == 20

  tab.press("r")
  wait(6s)
  expect bells_heard().size == 40 and bells_heard()[20..] == practiced
  expect tab.is_visible(role(:dialog, "Tune book")) and saved_text(tab) == save
}

test "wherever the focus is in the book, R is heard as it is on the page, and no other shortcut is" {
  set_time_limit(120s)
  tab = open_game()
  for button in ["Tune book", "Practice Olive's Rhyme"] { tab.click(button) }
  wait(7s)
  match each(0..5) {
    0 => tab.focus("Close")
    1 => tab.click(css("th button", showing: "Street"))
    2 => tab.focus("Practice Hugo's Polka")
    3 => tab.click(css(".summary"))
    else => tab.click(css(".tune-title", text: "Juno's Polka"))
  }

  for key in ["1", "k", "m", "?", "alt+r"] { tab.press(key) }
  wait(2s)
  expect bells_heard().size == 10

  // Ten of its notes ring. A key that's held doesn't ask again.
  tab.key_down("r")
  wait(7s)
  tab.key_repeat("r")
  tab.key_up("r")
  expect bells_heard().size == 20
  tab.press("escape")
  expect tab.count(css("dialog")) == 0 and tab.is_visible("Hear it again")
}
