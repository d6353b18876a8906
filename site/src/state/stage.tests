import test_tabs { BrowserTab, css, open_tab, wait }
import ../helpers {
  SilentSpeaker, bells_heard, choose_job, open_game, open_ottos_day, open_save, polka_bells,
  saved_text, score_in, start_practice, text_of, wait_until_clicks_count,
}
import ../rules/saves { Save, booked_day, everyone_but }
import ../rules/pitch { BronzePitch }
import ../sound/speaker { Speaker }

with test_tabs, Speaker = SilentSpeaker {}

test "lighting the last lamp brings fireworks and one peal, and the game goes on" {
  tab = open_game(hung: [19, 22], streets_known: 9, delighted: everyone_but(0))
  expect tab.count(css(".burst")) == 0
  tab.click("Keep ringing")
  wait(1m)
  expect text_of(tab, ".sky-score h2") == "Every lamp in town is lit"
    and tab.count(css(".burst")) == 6
  expect tab.has_text(css(".welcome"), "You've bought 38 lb of bronze, and lost 0 lb")
  expect bells_heard()[20..] == [24, 19, 24, 19, 24, 19] and not tab.is_checked("Keep ringing")

  tab.click(css(".wedding button"))
  wait(1m)
  expect tab.has_text(css(".outcome"), "notes rang")
  tab.reload()
  expect tab.has_text(css(".welcome"), "By day 1, all 36")
}

// Returns just after the peal's first stroke, which follows the 20 of Olive's Rhyme.
fn begin_peal() -> BrowserTab {
  tab = open_game(hung: [19, 22], streets_known: 9, delighted: everyone_but(0))
  tab.click("Ring Olive's Rhyme for 60 coins")
  wait(6700ms)
  expect bells_heard()[20..] == [24]
  tab
}

test "a practice cuts the peal short, and the fireworks stay" {
  set_time_limit(120s)
  tab = begin_peal()
  start_practice(tab, "Olive's Rhyme")
  wait(7s)
  expect bells_heard()[21..] == bells_heard()[..20]
  expect tab.count(css(".burst")) == 6 and text_of(tab, "#coins") == "95"
}

test "Keep ringing doesn't wait for the peal, if it's turned on again" {
  tab = begin_peal()
  tab.press("k")
  wait(1600ms)
  expect tab.count(css(".playing")) == 1 and tab.is_checked("Keep ringing")
}

test "Keep ringing waits for a practice" {
  tab = open_game(hung: [22])
  tab.click("Keep ringing")
  start_practice(tab, "Juno's Polka")
  wait(7s)
  expect bells_heard() == polka_bells
  wait(500ms)
  expect text_of(tab, ".playing h3") == "Olive's Rhyme" and bells_heard().size == 14
}

test "a new town asks first, and then stops the tune that's being rung" {
  tab = open_game(coins: 500, hung: [22])
  tab.click("New town")
  tab.click("Cancel")
  expect text_of(tab, "#coins") == "500"

  tab.click("Ring Olive's Rhyme for 60 coins")
  tab.click("Keep ringing")
  tab.click("New town")
  tab.click("Start over")
  heard_so_far = bells_heard()
  wait(1m)
  expect bells_heard() == heard_so_far
  expect text_of(tab, "header dd") == "35 | 0 lb | 0 of 36" and text_of(tab, ".owned b") == "C6"
}

test "a tab that was left ringing doesn't spend the days of another tab's new town" {
  (ringer, mover) = (open_game(), open_tab("/"))
  ringer.click("Keep ringing")
  mover.click("New town")
  mover.click("Start over")
  wait(1m)
  expect text_of(mover, ".requests h2") == "Requests, day 1"
}

test "whatever a tab was doing, a new town finds it silent and as if it had just been opened" {
  set_time_limit(120s)
  tab = open_game(hung: [22], streets_known: 9, delighted: everyone_but(0))
  (presses, time): (List<Text>, Duration) = each(
    (["Ring Hugo's Polka for 17 coins"], 1s),
    (["Ring Hugo's Polka for 17 coins"], 7s),
    (["Keep ringing"], 500ms),
    (["Keep ringing"], 2s),
    (["Tune book", "Practice Hugo's Polka", "Close"], 1s),
    // This wins the game, and the peal has begun.
    (["Ring Olive's Rhyme for 60 coins"], 7s),
  )

  for button in presses { tab.click(button) }
  wait(time)
  mover = if each(true, false) { tab } else { open_tab("/") }
  mover.click("New town")
  mover.click("Start over")
  (heard_so_far, new_save) = (bells_heard(), saved_text(mover))
  expect text_of(tab, ".stage, .requests") == text_of(open_tab("/"), ".stage, .requests")

  wait(15s)
  expect bells_heard() == heard_so_far and saved_text(tab) == new_save
}

test "whatever is done to the bells in mid-tune, its card and the sky show how it will end" {
  set_time_limit(120s)
  (hung, key, job) = each(
    (List<BronzePitch>(), "B♭5", "Cast B♭5"),
    ([22], "B♭5, yours", "Melt down B♭5"),
    // After these, the ringer would choose another key for a tune that hadn't begun.
    ([22], "A♭5", "Cast A♭5"),
    ([19], "B♭5", "Recast G5 as B♭5"),
  )

  (tab, founder) = (open_game(coins: 100, hung: hung), open_tab("/"))
  choose_job(founder, key, job)
  tab.press("3")

  // One note has gone by, or three, or all twenty.
  wait(each(0s, 500ms, 5900ms))
  founder.click(css("#order"))
  drawings = [".playing", ".sky-score"].map(part => score_in(tab, part))
  promise = text_of(tab, ".playing .covered")

  wait(7s)
  rung = score_in(tab, ".sky-score")
  expect drawings == [rung, rung]
  lamp = if text_of(tab, "#delighted") == "1 of 36" { " Whole at last!" } else { "" }
  expect promise == "{rung.bytes.count(mark => mark == 'o')} of 20 notes{lamp}"
}

test "a tune that another tab has overtaken leaves the next day's cards as they'd be without it" {
  tab = open_game(coins: 100)
  tab.press(each("1", "2", "3"))
  wait(500ms)
  tab.click(css("#order"))

  // The same three people ask again.
  game = saved_text(tab)
  tab.store(:local, "game", game.replace(`"day":1`, `"day":2`))
  expect text_of(tab, ".requests") == text_of(open_tab("/"), ".requests")
}

test "a grand wedding that lights the last lamp is counted, and its news outlasts the peal's start" {
  tab = open_ottos_day([21, 23], delighted: everyone_but(4))
  tab.press("1")
  wait(7s)
  expect tab.has_text(css(".welcome"), "You've rung 1 grand wedding whole.")
  expect tab.is_visible("You win Otto's purse of 600, and your pledge of 200 back!")
}

test "winning leaves a booking standing" {
  eve = Save { ..booked_day(4), day: 4, coins: 200, hung: [21, 23], delighted: everyone_but(0) }
  tab = open_save(eve.text())
  tab.click("Ring Olive's Rhyme for 90 coins")
  wait(7s)
  expect tab.has_text(css(".welcome"), "You've rung 0 grand weddings whole.")
  tab.click("Ring Otto's Rhyme for 900 coins")
  wait(7s)
  expect text_of(tab, "#coins") == "1,190"
}

test "a new town has no invitation, booking or bunting, and nobody there has invited you" {
  tab = open_ottos_day([21, 23])
  tab.press("1")
  wait(7s)
  wait_until_clicks_count()
  if each(true, false) { tab.click(css("#book")) }
  expect tab.count(css(".wedding-card, .bunting")) == 2
  tab.click("New town")
  tab.click("Start over")
  expect tab.count(css(".wedding-card, .bunting, .marked")) == 0
  expect saved_text(tab).contains(`"inviters":[]`)
}
