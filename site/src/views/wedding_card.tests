import test_tabs { BrowserTab, css, open_tab, wait }
import ../helpers {
  SilentSpeaker, open_game, open_ottos_day, open_ottos_invitation, open_save, order, saved_text,
  score_in, text_of, wait_for_day, wait_for_note, wait_until_clicks_count,
}
import ../rules/saves { Save, booked_day }
import ../rules/pitch { BronzePitch }
import ../sound/speaker { Speaker }

with test_tabs, Speaker = SilentSpeaker {}

fn open_junos_invitation(coins_on_day_1: Int) -> BrowserTab {
  tab = open_game(coins: coins_on_day_1, hung: [22])
  tab.click("Ring Olive's Rhyme for 60 coins")
  wait(7s)
  wait_until_clicks_count()
  tab
}

test "an invitation shows its terms, its tune, the bells that it lacks and the coins that are short" {
  tab = open_junos_invitation(39)
  expect text_of(tab, ".terms h2, .when")
    == "Juno's grand wedding | Tinker's Yard, day 5, in 3 days"
  expect text_of(tab, ".purse b") == "purse of 300 | pledge of 100"
  expect text_of(tab, ".readiness, .lacks") == "Juno's Polka 13 of 20 notes | Lacks A♭5"
  expect score_in(tab, ".wedding-card") == ".oo.o.oooo.oo.o.ooo."
  expect text_of(tab, ".small-print") == "Book today or tomorrow. You need 1 more coin."
  expect tab.is_disabled("Book for 100 coins")
}

test "there's no invitation until a lamp is lit" {
  tab = open_game(coins: 39, hung: [22])
  tab.click("Ring Juno's Polka for 26 coins")
  wait(7s)
  expect text_of(tab, ".requests h2, .terms h2") == "Requests, day 2"
}

test "a booking can take the last coin, and is saved for every tab" {
  (tab, other) = (open_junos_invitation(40), open_tab("/"))
  tab.click("Book for 100 coins")
  tab.reload()
  for it in [tab, other] { expect text_of(it, "#coins, .booked, #book") == "0 | Booked" }
}

test "Keep ringing never books, so each invitation lapses after its second day" {
  set_time_limit(120s)
  tab = open_junos_invitation(1000)
  tab.click("Keep ringing")
  var cards = List<Text>()
  for day in 3..=8 {
    wait_for_day(tab, day)
    cards.push(text_of(tab, ".terms h2, .when, .small-print"))
  }

  (first, second) = ("in 3 days | Book today or tomorrow.", "in 2 days | Last day to book.")
  expect cards == [
    "Juno's grand wedding | Tinker's Yard, day 5, {second} It can't be taken back.",
    "Mabel's grand wedding | Tinker's Yard, day 7, {first} It can't be taken back.",
    "Mabel's grand wedding | Tinker's Yard, day 7, {second} It can't be taken back.",
    "Hugo's grand wedding | Tinker's Yard, day 9, {first} It can't be taken back.",
    "Hugo's grand wedding | Tinker's Yard, day 9, {second} It can't be taken back.",
    "",
  ]
}

test "a tab that hasn't heard of a booking doesn't pay the pledge again" {
  tab = open_ottos_invitation()
  expect text_of(tab, ".purse b, .lacks") == "purse of 600 | pledge of 200 | Lacks A5 B5"
  invited = saved_text(tab)
  tab.click("Book for 200 coins")
  booked = saved_text(tab)
  expect text_of(tab, "#coins") == "200"

  tab.store(:local, "game", invited)
  tab.store(:local, "game", booked, is_heard: false)
  tab.click("Book for 200 coins")
  expect tab.is_visible("The game changed in another tab, so nothing was done.")
  expect text_of(tab, "#coins, .booked") == "200 | Booked" and saved_text(tab) == booked
}

test "a press doesn't book another invitation, or one in another town, that its tab hasn't heard of" {
  tab = open_junos_invitation(1000)
  changed = if each(true, false) {
    saved_text(tab).replace(`"seed":1`, `"seed":2`)
  } else {
    saved_text(tab)
      .replace(`"wedding":{"person":1`, `"wedding":{"person":2`)
      .replace("[1]", "[1,2]")
  }

  tab.store(:local, "game", changed, is_heard: false)
  tab.click("Book for 100 coins")
  expect saved_text(tab) == changed and tab.is_enabled("Book for 100 coins")
}

test "a key that was meant for one invitation doesn't book the next" {
  tab = open_junos_invitation(1000)
  tab.focus("Book for 100 coins")
  for _ in 2..=3 {
    tab.press("1")
    wait(10s)
  }

  tab.press("enter")
  expect text_of(tab, ".terms h2, #book") == "Mabel's grand wedding | Book for 100 coins"
}

test "a save from before there were grand weddings has no invitation until its next day" {
  // This text has to stay as the old game wrote it, whatever Save comes to write.
  tab = open_save("""
    \{
      "seed": 1, "day": 40, "coins": 500, "streets_known": 1, "delighted": [0],
      "tower": \{ "building": "bicycle", "hung": [22], "yard": 0, "bought": 13, "lost": 0 \},
      "requests": [
        \{ "person": 2, "occasion": "market" \},
        \{ "person": 0, "occasion": "wedding" \},
        \{ "person": 1, "occasion": "market" \}
      ]
    \}
    """)
  expect text_of(tab, ".request h3, .terms h2") == "Mabel's Waltz | Olive's Rhyme | Juno's Polka"
  tab.press(each("1", "2", "3"))
  wait(10s)
  expect text_of(tab, ".terms h2, .when")
    == "Juno's grand wedding | Tinker's Yard, day 44, in 3 days"
}

test "a booking doesn't replace an unreadable save that its tab hasn't heard of" {
  tab = open_junos_invitation(1000)
  tab.store(:local, "game", "garbage", is_heard: false)
  tab.click("Book for 100 coins")
  expect saved_text(tab) == "garbage" and tab.is_visible("Start a new town")
}

test "an invitation can be booked while its last day's tune is being rung" {
  tab = open_junos_invitation(1000)
  tab.press("1")
  wait(10s)
  tab.press("1")
  tab.click("Book for 100 coins")
  wait(10s)
  expect text_of(tab, ".when, .booked") == "Tinker's Yard, day 5, in 1 day | Booked"
}

const has_every_bell = "You have every bell for it"
const cant_be_whole = "It can't be whole now"

// The card's advice, and then the bells that the rack marks.
fn advice(tab: BrowserTab) -> Text { text_of(tab, ".lacks, .marked b") }

// It's rung up 3 semitones, on B♭5, A5 and the missing G5. Up 5, it would lack only the lighter B5.
fn begin_ottos_wedding() -> BrowserTab {
  tab = open_ottos_day([21, 22], building: :handcart)
  expect advice(tab) == "Lacks B5 | A5 | B5"
  tab.press("1")
  expect advice(tab) == "Lacks G5 | G5 | A5 | B♭5"
  tab
}

test "a ringing wedding's card names the bell that its own key lacks, which wins the purse" {
  tab = begin_ottos_wedding()
  wait_for_note(tab, 2)
  order(tab, "G5", "Cast G5")
  expect advice(tab) == "{has_every_bell} | G5 | A5 | B♭5"
  wait(7s)
  expect tab.has_text(css(".outcome"), "16 of 16 notes rang, for 925 coins.")
  expect text_of(tab, "#coins") == "1,025"
}

test "once a wedding has missed a note, its card says so and no bell is marked, whatever is cast" {
  tab = begin_ottos_wedding()
  wait_for_note(tab, 2)
  order(tab, "B5", "Cast B5")
  expect advice(tab) == "Lacks G5 | G5 | A5 | B♭5"
  wait_for_note(tab, 3)
  expect advice(tab) == cant_be_whole
  wait_for_note(tab, 10)
  order(tab, "G5", "Cast G5")
  expect advice(tab) == cant_be_whole
  wait(7s)
  expect text_of(tab, ".outcome, .news")
    == "15 of 16 notes rang, for 23 coins. | Your pledge of 200 for Otto's grand wedding is lost."
}

test "only the tab that's ringing a wedding goes by its key, even to a bell that's too deep" {
  (tab, other) = (open_ottos_day([19, 20]), open_tab("/"))
  for it in [tab, other] { expect advice(it) == "Lacks A5 B5 | A5 | B5" }
  tab.press("1")
  expect advice(tab) == "Lacks F5 | F5 | G5 | A♭5"
  tab.click("F5")
  expect text_of(tab, ".problem") == "It takes a handcart to bear this bell."
  expect advice(other) == "Lacks A5 B5 | A5 | B5"
  wait(7s)
  expect text_of(tab, "#coins, .outcome") == "224 | 12 of 16 notes rang, for 24 coins."
  expect text_of(tab, ".news") == "Your pledge of 200 for Otto's grand wedding is lost."
}

// The save on this person's booked day, in a tower that can hang any bell.
fn wedding_day(person: Int, hung: [BronzePitch]) -> Text {
  Save { ..booked_day(person), building: :tower, hung }.text()
}

test "however the bells change in mid-wedding, those that its card names win it, or else none would" {
  set_time_limit(120s)
  (person, at_first, later): (Int, List<BronzePitch>, List<BronzePitch>) = each(
    (4, [21, 22], [21, 22]),
    (4, [21, 22], [21, 22, 23]),
    (4, [21, 23], [21]),
    (4, [21, 23], []),
    (4, [21, 23], [19, 21, 22]),
    // Mabel's first note is on the bicycle bell, and her second would be above it.
    (2, [], [21]),
  )

  tab = open_save(wedding_day(person, at_first))
  tab.press("1")
  wait_for_note(tab, each(1, 3, 15))
  tab.store(:local, "game", wedding_day(person, later))
  (said, marked) = (text_of(tab, ".lacks"), tab.texts(css(".marked b")))
  every_bell: List<BronzePitch> = List.filled_by(24, bell => bell)
  named = every_bell.filter(bell => said.words().list().has(note_name(bell)))
  expect (said == has_every_bell) == (tab.count(css(".wedding-card .silent")) == 0)
  expect named.all(bell => not later.has(bell) and marked.has(note_name(bell)))
  expect marked.is_empty() == (said == cant_be_whole)

  tab.store(
    :local,
    "game",
    wedding_day(person, if said == cant_be_whole { every_bell } else { later + named }),
  )
  wait(8s)  // That's long enough for Mabel's Waltz.
  expect tab.has_text(css(".news"), if said == cant_be_whole { "is lost" } else { "You win" })
}

test "a wedding whose key needs a bell that doesn't exist can't be whole, even before a note is missed" {
  tab = open_save(wedding_day(2, []))
  expect advice(tab) == "Lacks A5 | A5"
  tab.press("1")
  expect score_in(tab, ".sky-score").starts_with("o.") and advice(tab) == cant_be_whole
}

test "a wedding that the building could never ring, in a save edited by hand, has no bell marked" {
  tab = open_save(Save { ..booked_day(35), streets_known: 9 }.text())
  expect advice(tab) == "It needs a larger building"
}

test "a bell whose last note has rung isn't lacking, though it's still marked" {
  tab = open_save(wedding_day(4, [21, 23]))
  tab.press("1")
  wait_for_note(tab, 14)
  tab.store(:local, "game", wedding_day(4, []))
  expect advice(tab) == "Lacks A5 | A5 | B5"
}

test "a practice of the wedding's tune, or another request, leaves its card as it was" {
  tab = open_ottos_day([21, 22], building: :handcart)
  presses: List<Text> =
    each(["Tune book", "Practice Otto's Rhyme", "Close"], ["Ring Olive's Rhyme for 60 coins"])
  for button in presses { tab.click(button) }
  wait_for_note(tab, 3)
  expect advice(tab) == "Lacks B5 | A5 | B5"
}
