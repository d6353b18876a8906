import test_tabs { BrowserTab, css, open_tab, role, wait }
import ./helpers {
  choose_job, open_game, open_ottos_day, open_ottos_invitation, open_save, text_of,
  wait_until_clicks_count,
}
import ./rules/saves { Save, booked_day, for_market, for_wedding }

with test_tabs

test "a first visit has three requests and a few coins" {
  tab = open_tab("/")
  expect tab.count(css(".request")) == 3
  expect text_of(tab, "header dd") == "35 | 0 lb | 0 of 36"
}

test "the first few moves go as README.md shows them" {
  set_time_limit(120s)
  tab = open_save(
    `{"seed":1,"requests":[{"person":1,"occasion":"market"},`
      + `{"person":3,"occasion":"wedding"},{"person":0,"occasion":"market"}]}`
  )
  tab.click("Ring Olive's Rhyme for 20 coins")
  wait(7s)
  expect text_of(tab, "#coins, .outcome") == "55 | 10 of 20 notes rang, for 20 coins."

  wait_until_clicks_count()
  expect tab.is_visible("Ring Hugo's Polka for 18 coins")
  tab.click("Cast B♭5 52 coins")
  expect text_of(tab, "#coins") == "3"

  tab.click("Ring Hugo's Polka for 34 coins")
  wait(7s)
  expect text_of(tab, "#coins, .outcome") == "37 | 17 of 22 notes rang, for 34 coins."

  expect text_of(tab, ".request:first-child .covered") == "20 of 20 notes Whole at last!"
  tab.click("Ring Olive's Rhyme for 100 coins")
  wait(7s)
  expect text_of(tab, "#coins, #delighted, .terms h2") == "137 | 1 of 36 | Juno's grand wedding"
}

test "a tune plays through the browser's own speaker" {
  tab = open_game(hung: [22])
  tab.click("Ring Olive's Rhyme for 60 coins")
  wait(7s)
  expect text_of(tab, "#coins") == "95"
}

test "the page fits a phone and a tablet" {
  tab = open_game(coins: 12_345, building: :belfry, hung: [5, 12, 17, 19, 22], streets_known: 7)
  tab.resize(each(360, 800), 800)
  expect not tab.overflows_horizontally(css("html"))
}

test "a save that can't be read gives a new game, after a yes" {
  tab = open_game(coins: -5)
  tab.click("Start a new town")
  expect text_of(tab, "#coins") == "35" and tab.count(css(".request")) == 3
}

test "random clicking breaks nothing" {
  set_time_limit(120s)
  open_game(coins: 20_000, building: :frame, hung: [17, 20, 22], streets_known: 3)
    .run_random_steps(60)
}

test "tabbing round the page or the tune book shows every tip that a mouse could find" {
  set_time_limit(120s)
  tab = open_game()
  part = each(".game", ".tune-book")
  if part == ".tune-book" { tab.press("b") }
  var unseen = "{part} [data-tip]"
  expect tab.count(css(unseen)) > 0
  for _ in 0..50 {
    tab.press("tab")
    wait(400ms)
    for tip in tab.texts(role(:tooltip)) { unseen.add(":not([data-tip=\"{tip}\"])") }
    if tab.count(css(unseen)) == 0 { break }
  }

  expect tab.count(css(unseen)) == 0
}

// Each has a long bill showing. The last is the monarch's wedding, whose tune has the most bells.
fn open_each_wedding() -> BrowserTab {
  (tab, job) = match each(0..3) {
    0 => (open_ottos_invitation(), "Recast A♭5 as B5")
    1 => (open_ottos_day([20, 22]), "Recast A♭5 as B5")
    else => (open_save(royal_wedding.text()), "Recast C4 as B5")
  }

  choose_job(tab, "B5", job)
  tab
}

const royal_wedding = Save {
  ..booked_day(35, day: 105),
  building: :tower,
  hung: [0, 3],
  streets_known: 9,
  requests: [for_wedding(35), for_market(0), for_market(30)],
}

test "at 1280 by 800, a wedding's card, the requests, the rack and the foundry are all in view" {
  set_time_limit(120s)
  tab = open_each_wedding()
  tab.resize(1280, 800)
  expect tab.is_visible(css(".fee-warning"))
  top = tab.bounding_box(css(".game")).y
  for part in [".wedding-card", ".requests", ".rack", ".foundry"] {
    box = tab.bounding_box(css(part))
    expect box.y + box.height - top <= 800.0 and box.x + box.width <= 1280.0
  }
}

test "a wedding's card fits a phone and a tablet" {
  set_time_limit(120s)
  tab = open_each_wedding()
  for width in [320, 640] {
    tab.resize(width, 800)
    for part in ["html", ".wedding-card", ".foundry"] {
      expect not tab.overflows_horizontally(css(part))
    }
  }
}

test "random clicking breaks nothing around a wedding" {
  set_time_limit(120s)
  open_each_wedding().run_random_steps(30)
}
