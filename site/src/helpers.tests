// The page tests play in the town whose seed is 1. Their figures were worked out by hand from its
// first tunes, which go like this, in semitones from the keynote.
//
//   0 Olive's Rhyme, in E♭   2 0 2 0 2 0 0 2 0 2       2 0 2 0 2 0 2 0 2 0
//   1 Juno's Polka, in B♭    0 4 4 0 4 0 2 4 2 2       0 4 4 0 4 0 2 4 2 0
//   2 Mabel's Waltz, in A♭   0 3 0 0 3 0 0 3 0         0 3 0 0 3 0 3 0 0
//   3 Hugo's Polka, in F♯    2 0 2 0 2 -3 -3 0 2 0 2   2 0 2 0 2 -3 -3 2 0 -3 0
//   4 Otto's Rhyme, in E     3 3 0 2 3 3 2 2           3 3 0 2 3 2 0 0
//
// Mabel's takes 7.44 seconds, and the others about 6. So a test waits 7s for a tune to end.
import test_tabs { BrowserTab, css, open_blank_tab, wait }
import ./rules/building { Building }
import ./rules/saves { Save, booked_day }
import ./rules/pitch { BronzePitch, Pitch }
import ./sound/speaker { Speaker }

// Opens a saved game in which Juno and Olive ask for market day, and Hugo for a wedding.
pub fn open_game(
  coins: Int = 35,
  building: Building = :bicycle,
  hung: List<BronzePitch> = [],
  streets_known: Int = 1,
  delighted: List<Int> = [],
) -> BrowserTab {
  open_save(Save { coins, building, hung, streets_known, delighted }.text())
}

// Day 2, with 400 coins, A♭5 and B♭5, and an invitation to Otto's wedding on day 5.
pub fn open_ottos_invitation() -> BrowserTab {
  tab = open_game(coins: 310, hung: [20, 22], streets_known: 2)
  tab.click("Ring Olive's Rhyme for 90 coins")
  wait(7s)
  wait_until_clicks_count()
  tab
}

// Day 5, on which Otto's wedding is booked, and Olive and Juno ask for market day. There are 200
// coins.
pub fn open_ottos_day(
  hung: List<BronzePitch>,
  delighted: List<Int> = [0],
  building: Building = :bicycle,
) -> BrowserTab {
  open_save(Save { ..booked_day(4), coins: 200, building, hung, delighted }.text())
}

pub fn open_save(saved: Str) -> BrowserTab {
  tab = open_blank_tab()
  tab.store(:local, "game", saved)
  tab.visit("/")
  tab
}

pub fn saved_text(tab: BrowserTab) -> Text {
  tab.stored(:local, "game") else panic("nothing was saved")
}

// Picks a bell's key in the rack, and one of its jobs in the foundry.
pub fn choose_job(tab: BrowserTab, key: Str, job: Str) {
  tab.click(key)
  tab.type("Job", job)
}

pub fn order(tab: BrowserTab, key: Str, job: Str) {
  choose_job(tab, key, job)
  tab.click(css("#order"))
}

// It closes the tune book again.
pub fn start_practice(tab: BrowserTab, title: Str) {
  for button in ["Tune book", "Practice {title}", "Close"] { tab.click(button) }
}

// For a second after a day ends, a click can't book, build or order.
pub fn wait_until_clicks_count() { wait(1s) }

// Waits until the sky has come to this note, counting from 1. No note is as short as these steps.
pub fn wait_for_note(tab: BrowserTab, number: Int) {
  while tab.count(css(".sky-score .heard")) < number { wait(100ms) }
}

// Waits while Keep ringing rings the day before this one.
pub fn wait_for_day(tab: BrowserTab, day: Int) {
  for _ in 0..15 {
    if text_of(tab, ".requests h2") == "Requests, day {day}" { return }
    wait(1s)
  }

  panic("day {day} didn't come")
}

pub fn text_of(tab: BrowserTab, selector: Str) -> Text { tab.texts(css(selector)).join(" | ") }

// Reads a drawn tune back, with an o for each note that rings and a dot for each gap.
pub fn score_in(tab: BrowserTab, selector: Str) -> Text {
  var score = ""
  for n in 1..=tab.count(css("{selector} .score rect")) {
    is_rung = tab.count(css("{selector} .score .rung:nth-of-type({n})")) == 1
    score.add(if is_rung { "o" } else { "." })
  }

  score
}

pub data SilentSpeaker {}

pub SilentSpeaker is Speaker {
  fn play(self, _bell: Pitch) {}
  fn prepare(self, _bell: Pitch) {}
}

pub fn bells_heard() -> List<Int> { Speaker.play.calls.map(call => call.args.bell) }

// Juno's Polka on B♭5 and C6, with a gap for each A♭5.
pub const polka_bells: List<Int> = [24, 24, 24, 22, 24, 22, 22, 24, 24, 24, 22, 24, 22]
