import test_tabs { BrowserTab, css, open_blank_tab, open_tab, wait }
import ../helpers {
  SilentSpeaker, bells_heard, open_game, open_ottos_day, order, polka_bells, saved_text, score_in,
  start_practice, text_of, wait_for_note, wait_until_clicks_count,
}
import ../rules/saves { everyone_but }
import ../sound/speaker { Speaker }

with test_tabs, Speaker = SilentSpeaker {}

const polka_score = ".oo.o.oooo.oo.o.ooo."

fn after_junos_polka() -> BrowserTab {
  tab = open_game(coins: 100, hung: [22])
  tab.click("Ring Juno's Polka for 26 coins")
  wait(7s)
  tab
}

// Returns the bells that the whole replay sounded.
fn hear_again(tab: BrowserTab) -> List<Int> {
  before = bells_heard().size
  tab.click("Hear it again")
  wait(7s)
  bells_heard()[before..]
}

fn expect_no_replay(tab: BrowserTab) {
  before = (tab.screen(), bells_heard(), tab.count(css(".sky-score .heard")))
  expect not tab.is_visible("Hear it again")
  tab.press("r")
  expect (tab.screen(), bells_heard(), tab.count(css(".sky-score .heard"))) == before
}

// How many strokes have sounded, and how many notes the sky has passed, every tenth of a second.
fn timeline(tab: BrowserTab, button: Str) -> List<(Int, Int)> {
  before = bells_heard().size
  tab.click(button)
  List.filled_by(70, _ => {
    wait(100ms)
    (bells_heard().size - before, tab.count(css(".sky-score .heard")))
  })
}

test "there's nothing to hear again at first, or while any tune is ringing" {
  set_time_limit(120s)
  tab = open_game(coins: 100, hung: [22])
  expect_no_replay(tab)
  for presses in [
    ["Ring Juno's Polka for 26 coins"].list(),
    ["Hear it again"].list(),
    ["Tune book", "Practice Hugo's Polka", "Close"].list(),
  ] {
    for button in presses { tab.click(button) }
    wait(1s)
    expect_no_replay(tab)
    wait(6s)
    expect tab.is_visible("Hear it again")
  }
}

test "a replay has the same strokes at the same times, as often as it's asked for, and earns nothing" {
  set_time_limit(120s)
  tab = open_game(coins: 100, hung: [22])
  rung = timeline(tab, "Ring Juno's Polka for 26 coins")
  expect text_of(tab, ".outcome") == "13 of 20 notes rang, for 26 coins."
  save = saved_text(tab)

  expect timeline(tab, "Hear it again") == rung
  expect text_of(tab, ".outcome") == "13 of 20 notes rang. It was only a replay."
  tab.press("r")
  wait(7s)
  expect bells_heard() == polka_bells + polka_bells + polka_bells
  expect text_of(tab, "#coins, .requests h2") == "126 | Requests, day 2"
  expect saved_text(tab) == save and tab.is_visible("Hear it again")
}

test "a bell that's been cast since fills no gap in a replay, until the tune is practiced" {
  set_time_limit(120s)
  tab = after_junos_polka()
  order(tab, "A♭5", "Cast A♭5")
  expect hear_again(tab) == polka_bells and score_in(tab, ".sky-score") == polka_score
  expect text_of(tab, ".outcome") == "13 of 20 notes rang. It was only a replay."

  start_practice(tab, "Juno's Polka")
  wait(7s)
  expect text_of(tab, ".outcome") == "20 of 20 notes rang. It was only practice."
  expect hear_again(tab).size == 20
  expect text_of(tab, ".outcome") == "20 of 20 notes rang. It was only a replay."
  expect text_of(tab, "#coins, #delighted") == "46 | 0 of 36"
}

test "a replay stays in its key, though the ringer would now choose another" {
  set_time_limit(120s)
  tab = open_game(coins: 100, hung: [22])
  tab.click("Ring Olive's Rhyme for 60 coins")
  wait(7s)
  wait_until_clicks_count()
  rung = bells_heard()
  order(tab, "A♭5", "Cast A♭5")
  expect hear_again(tab) == rung and rung[..2] == [24, 22]
  expect tab.has_text(css(".key"), "up 19 semitones")

  start_practice(tab, "Olive's Rhyme")
  expect tab.has_text(css(".key"), "up 17 semitones")
}

test "the notes that went by before a bell was cast are silent in the replay too" {
  tab = open_game(coins: 100, hung: [22])
  tab.click("A♭5")
  tab.click("Ring Juno's Polka for 26 coins")
  wait_for_note(tab, 5)
  tab.click(css("#order"))
  wait(7s)
  expect text_of(tab, ".outcome") == "18 of 20 notes rang, for 46 coins."

  expect hear_again(tab) == [24, 24, 24, 20, 22, 24, 22, 22, 20, 24, 24, 20, 24, 20, 22, 24, 22, 20]
  expect score_in(tab, ".sky-score") == ".oo.oooooooooooooooo"
  expect text_of(tab, ".outcome") == "18 of 20 notes rang. It was only a replay."
}

test "a bell that's been melted since is silent in a replay, until it's cast again" {
  tab = after_junos_polka()
  order(tab, "B♭5, yours", each("Melt down B♭5", "Recast B♭5 as A♭5"))
  expect hear_again(tab) == List.filled(8, 24)
  expect score_in(tab, ".sky-score") == ".oo.o..o...oo.o..o.."
  expect text_of(tab, ".outcome") == "8 of 20 notes rang. It was only a replay."

  order(tab, "B♭5", "Cast B♭5")
  expect hear_again(tab) == polka_bells
}

test "a replayed grand wedding wins no second purse, and only its own tab has it, until a reload" {
  set_time_limit(120s)
  (tab, other) = (open_ottos_day([21, 23]), open_tab("/"))
  tab.click("Ring Otto's Rhyme for 900 coins")
  wait(7s)
  expect tab.count(css(".news, .toast")) == 2
  wait(15s)
  save = saved_text(tab)

  expect hear_again(tab).size == 16
  expect text_of(tab, ".outcome") == "16 of 16 notes rang. It was only a replay."
  expect text_of(tab, "#coins, .requests h2") == "1,100 | Requests, day 6"
  expect tab.count(css(".news, .toast")) == 0 and saved_text(tab) == save
  expect_no_replay(other)
  tab.reload()
  expect_no_replay(tab)
}

test "Keep ringing waits for a replay, whichever came first" {
  set_time_limit(120s)
  tab = after_junos_polka()
  for key in each(["r", "k"], ["k", "r"]) {
    tab.press(key)
    wait(500ms)
  }

  while not tab.is_visible("Hear it again") {
    expect tab.count(css(".playing")) == 0
    wait(500ms)
  }

  expect bells_heard() == polka_bells + polka_bells
  wait(2s)
  expect tab.count(css(".playing")) == 1
}

test "a request or a practice cuts a replay short, and goes as it would without it" {
  set_time_limit(120s)
  presses: List<Text> = each([".wedding button"], [".book", `[aria-label="Practice Hugo's Polka"]`])
  endings = [false, true].map(is_replaying => {
    tab = after_junos_polka()
    if is_replaying { tab.press("r") }
    wait(1s)
    before = bells_heard().size
    for button in presses { tab.click(css(button)) }
    wait(15s)
    ending = (bells_heard()[before..].list(), text_of(tab, ".outcome"), saved_text(tab))
    tab.close()
    ending
  })

  expect endings[0] == endings[1] and not endings[0].0.is_empty()
}

test "a muted replay is drawn and swings the bells, but makes no sound and brings no coins" {
  tab = after_junos_polka()
  expect tab.count(css(".coin")) == 13
  for key in ["m", "r"] { tab.press(key) }
  wait(600ms)
  expect tab.count(css(".sky-score .heard")) == 3 and tab.count(css(".sky-score .to-come")) == 17
  wait(7s)

  // The picture keeps the last 14 strokes, and just one of those is the request's.
  expect tab.count(css(".ripple")) == 14 and tab.count(css(".coin")) == 1
  expect bells_heard() == polka_bells
  expect text_of(tab, ".outcome") == "13 of 20 notes rang. It was only a replay."
}

test "a new town stops a replay and forgets its tune, whichever tab moved there" {
  set_time_limit(120s)
  tab = after_junos_polka()
  tab.press("r")
  wait(1s)
  mover = if each(true, false) { tab } else { open_tab("/") }
  for button in ["New town", "Start over"] { mover.click(button) }
  heard_so_far = bells_heard()
  wait(7s)
  expect bells_heard() == heard_so_far
  expect_no_replay(tab)
}

test "whatever another tab does to the bells in mid-replay, the sky shows how it will end" {
  (tab, founder) = (after_junos_polka(), open_tab("/"))
  (key, job, score) =
    each(("A♭5", "Cast A♭5", polka_score), ("B♭5, yours", "Melt down B♭5", ".oo.o.oo...oo.o..o.."))

  tab.press("r")
  wait_for_note(tab, 7)
  order(founder, key, job)
  expect score_in(tab, ".sky-score") == score
  wait(7s)
  expect score_in(tab, ".sky-score") == score
}

test "a replay on a booked wedding's day leaves the booking and the requests alone" {
  set_time_limit(120s)
  tab = open_ottos_day([21, 23])
  start_practice(tab, "Otto's Rhyme")
  wait(7s)
  before = (text_of(tab, ".requests, .wedding-card"), saved_text(tab))
  tab.press("r")
  for time in [1s, 6s] {
    wait(time)
    expect (text_of(tab, ".requests, .wedding-card"), saved_text(tab)) == before
  }

  expect text_of(tab, ".outcome") == "16 of 16 notes rang. It was only a replay."
}

test "two tabs replay their own tunes at once, even one that wasn't paid" {
  (first, second) = (open_game(coins: 100, hung: [22]), open_tab("/"))
  first.click("Ring Juno's Polka for 26 coins")
  wait(1s)
  second.click("Ring Olive's Rhyme for 60 coins")
  wait(7s)
  expect second.has_text(css(".outcome"), "no fee")

  for tab in [first, second] { tab.press("r") }
  wait(7s)
  expect text_of(first, ".outcome") == "13 of 20 notes rang. It was only a replay."
  expect text_of(second, ".outcome") == "20 of 20 notes rang. It was only a replay."
  expect text_of(second, "#coins, #delighted") == "126 | 0 of 36"
}

test "a save that can't be read stops a replay, and its tune is forgotten" {
  set_time_limit(120s)
  tab = after_junos_polka()
  save = saved_text(tab)
  tab.press("r")
  wait(1s)
  tab.store(:local, "game", "garbage")
  heard_so_far = bells_heard()
  wait(7s)
  tab.store(:local, "game", save)
  expect bells_heard() == heard_so_far
  expect_no_replay(tab)
}

test "the winner's peal leaves nothing to hear again" {
  set_time_limit(120s)
  tab = open_game(hung: [22], streets_known: 9, delighted: everyone_but(0))
  tab.click("Ring Olive's Rhyme for 60 coins")
  wait(each(7s, 15s))
  expect text_of(tab, ".sky-score h2") == "Every lamp in town is lit"
  expect_no_replay(tab)
}

test "on a phone, the sky's last line and the button have room, and the button moves nothing" {
  set_time_limit(120s)
  (game, key, last_line) = match each(0..2) {
    0 => (open_game(hung: [22]), "3", ".outcome")
    else => (open_ottos_day([21, 23]), "1", ".news")
  }

  game.close()
  tab = open_blank_tab()
  tab.add_touch_screen()
  tab.visit("/")
  tab.press(key)
  wait(20s)
  expect tab.has_text(css(".outcome"), "lights a lamp")
  for width in [600, 390, 320] {
    tab.resize(width, 800)
    (panel, line) = (tab.bounding_box(css(".stage")), tab.bounding_box(css(last_line)))
    expect line.y + line.height + 10.0 <= panel.y + panel.height
    button = tab.bounding_box("Hear it again")
    expect button.x + button.width + 10.0 <= panel.x + panel.width
    for part in [".scene", ".sky-score h2", ".key"] {
      expect not button.overlaps(tab.bounding_box(css(part)))
    }
  }

  score = tab.bounding_box(css(".sky-score .score"))
  tab.tap("Hear it again")
  expect not tab.is_visible("Hear it again") and tab.bounding_box(css(".sky-score .score")) == score
}

test "at 1280 by 800, the button is in the sky, and everything else is still in view" {
  set_time_limit(120s)
  tab = open_ottos_day([21, 23])
  tab.press("1")
  wait(7s)
  (button, sky) = (tab.bounding_box("Hear it again"), tab.bounding_box(css(".scene")))
  expect button.y >= sky.y and button.x + button.width <= sky.x + sky.width
  for part in [
    ".sky-score h2", ".key", ".news", ".wedding-card", ".requests", ".rack", ".foundry",
  ] {
    box = tab.bounding_box(css(part))
    expect box.y + box.height <= 800.0 and not box.overlaps(button)
  }

  tab.click("Hear it again")
  expect tab.count(css(".sky-score .heard")) == 1
}
