import test_tabs { css, open_tab, wait }
import ../helpers {
  SilentSpeaker, bells_heard, choose_job, open_game, open_ottos_invitation, order, score_in,
  text_of,
}
import ../rules/saves { Save }
import ../sound/speaker { Speaker }

with test_tabs, Speaker = SilentSpeaker {}

test "a new bell is paid for once, rung once, and fills in the requests" {
  tab = open_game(coins: 200)
  expect text_of(tab, ".foundry h2") == "The B♭5 bell 13 lb of bronze"
  expect text_of(tab, "#order") == "Cast B♭5 52 coins"
  tab.double_click(css("#order"))
  expect text_of(tab, "#coins") == "148" and bells_heard() == [22]
  expect text_of(tab, ".owned b") == "B♭5 | C6"
  expect text_of(tab, ".covered")
    == "13 of 20 notes | 17 of 22 notes | 20 of 20 notes Whole at last!"
}

test "the bicycle bell sounds when it's picked, and the foundry has no job for it" {
  tab = open_game()
  tab.click("C6, yours")
  expect bells_heard() == [24]
  expect text_of(tab, ".foundry h2, .reach")
    == "The bicycle bell C6 | Carries to Tinker's Yard, and earns 1 coin a note."
  expect tab.has_text(css(".idle"), "It's only tin")
  expect tab.count(css(".foundry select, .foundry button")) == 0
}

test "a bell that reaches two new streets brings in the people of both" {
  tab = open_game(coins: 400, building: :handcart)
  order(tab, "F♯5", "Cast F♯5")
  expect text_of(tab, "#coins") == "272"
  expect tab.is_visible("It carries to Fish Row! 8 more people have tunes for you.")
}

test "each job says what it would do for the town's tunes" {
  tab = open_game(hung: [22])
  tab.click("G5")

  // The four tunes have 20 + 13 + 12 + 17 notes now. Adding G5 makes that 20 + 13 + 18 + 22, and
  // swapping B♭5 for it makes it 10 + 8 + 12 + 14.
  expect text_of(tab, "option")
    == "Cast G5: +2 tunes, +11 notes | Recast B♭5 as G5: −1 tune, −18 notes"
}

test "recasting loses just what the quote showed" {
  tab = open_game(coins: 0, hung: [19, 21])
  tab.type("Job", "Recast G5 as B♭5")
  expect text_of(tab, ".foundry dd") == "25 lb | 3 lb | 0 lb | 0 lb → 9 lb"
  tab.click(css("#order"))
  expect text_of(tab, "#yard") == "9 lb" and text_of(tab, ".owned b") == "A5 | B♭5 | C6"
}

test "bronze from a melted bell goes into the next one" {
  tab = open_game(coins: 60, hung: [22])
  expect tab.count(css("#order")) == 0
  tab.type("Job", "Melt down B♭5")
  expect text_of(tab, ".foundry dd") == "13 lb | 3 lb | 0 lb | 0 lb → 10 lb"
  tab.double_click(css("#order"))
  expect text_of(tab, "#yard") == "10 lb" and text_of(tab, ".owned b") == "C6"

  wait(1s)
  tab.click("G5")
  expect text_of(tab, ".reach") == "Carries to Mill Lane, and earns 2 coins a note."
  expect text_of(tab, ".foundry dd") == "15 lb | 10 lb → 0 lb"
  tab.click(css("#order"))
  expect text_of(tab, "header dd") == "0 | 0 lb | 0 of 36"
  expect tab.is_visible("It carries to Mill Lane! 4 more people have tunes for you.")
}

test "the foundry says why it can't cast a bell" {
  (hung, key, reason) = each(
    (List<BronzePitch>(), "B♭5", "You need 17 more coins."),
    ([22], "C5", "It takes a timber frame to bear this bell."),
    ([21, 22], "B5", "Every hook is taken. Recast a bell, or build."),
  )

  tab = open_game(hung: hung)
  tab.click(key)
  expect text_of(tab, ".problem") == reason and tab.is_disabled(css("#order"))
}

test "a quote that another tab has made stale is refused" {
  tab = open_game(coins: 100, hung: [19])
  tab.type("Job", "Recast G5 as B♭5")
  tab.store(:local, "game", Save { coins: 100, hung: [19], yard: 5 }.text(), is_heard: false)
  tab.click(css("#order"))
  expect tab.is_visible("The game changed in another tab, so nothing was done.")
  expect text_of(tab, ".owned b") == "G5 | C6"
  expect text_of(tab, ".foundry dd") == "25 lb | 3 lb | 0 lb | 5 lb → 14 lb"
}

test "a bell that's melted in the middle of a tune falls silent, and earns no more" {
  tab = open_game(hung: [22])
  tab.type("Job", "Melt down B♭5")
  tab.click("Ring Olive's Rhyme for 60 coins")
  wait(500ms)
  tab.click(css("#order"))
  wait(7s)
  expect bells_heard().count(bell => bell == 22) == 1
  expect score_in(tab, ".sky-score") == "ooo.o..o.oo.o.o.o.o."
  expect text_of(tab, "header dd") == "57 | 10 lb | 0 of 36"
}

test "a new town offers its first bell, whatever job was chosen in the old one" {
  tab = open_game(hung: [19])
  tab.type("Job", "Recast G5 as B♭5")
  tab.click("New town")
  tab.click("Start over")
  expect text_of(tab, "#order, .idle") == "Cast B♭5 52 coins"
}

// With only G5 hung, these are all the kinds of job, each with the key that lists it.
const kinds_of_job: List<(Text, Text)> = [
  ("B♭5", "Cast B♭5"),
  ("B♭5", "Recast G5 as B♭5"),
  ("G5, yours", "Recast G5 as B♭5"),
  ("G5, yours", "Melt down G5"),
]

test "whatever another tab does, the foundry offers a listed job or to keep a bell that's owned" {
  set_time_limit(120s)
  (tab, other) = (open_game(coins: 99, hung: [19]), open_tab("/"))
  (key, job) = kinds_of_job[each(0..4)]
  choose_job(tab, key, job)

  // The other tab orders each of the jobs, and lastly moves to a new town.
  if kinds_of_job.get(each(0..5)) is some((other_key, other_job)) {
    order(other, other_key, other_job)
  } else {
    other.click("New town")
    other.click("Start over")
  }

  if tab.value("Job").is_empty() {
    expect text_of(tab, "option:checked") == "Keep it"
    expect tab.is_visible(css(`.owned[aria-pressed="true"]`))
  } else {
    expect text_of(tab, "#order").starts_with(tab.value("Job"))
  }
}

test "a tune that loses its only bell after one note earns one coin" {
  tab = open_game(hung: [23])
  choose_job(tab, "B5, yours", "Melt down B5")
  tab.click("Ring Hugo's Polka for 9 coins")
  tab.click(css("#order"))
  wait(7s)
  expect text_of(tab, ".outcome") == "1 of 22 notes rang, for 1 coin."
}

test "a bill shows the tune book's fees before and after, and warns only if a tune pays less" {
  tab = open_game(coins: 100)
  expect text_of(tab, ".fees, .fee-warning") == "Tune book's market day fees 78 → 144 coins"
  tab.click(css("#order"))
  tab.type("Job", "Melt down B♭5")
  expect text_of(tab, ".fees span") == "144 → 78 coins"
  expect text_of(tab, ".fee-warning")
    == "3 tunes would pay less. Olive's Rhyme loses most, from 60 to 20 coins."
}

test "a bill warns of one tune's loss, although the total goes up" {
  tab = open_game(hung: [20], streets_known: 2)
  expect text_of(tab, ".fees span") == "338 → 477 coins"
  expect text_of(tab, ".fee-warning") == "1 tune would pay less: Otto's Rhyme, from 28 to 26 coins."
}

test "a bell that cuts the fees is warned of, and one press still casts it" {
  tab = open_game(coins: 52, building: :tower, hung: [1], streets_known: 8)
  expect text_of(tab, ".fees span") == "10,526 → 1,810 coins"
  expect text_of(tab, ".fee-warning")
    == "30 tunes would pay less. Cyril's Jig loses most, from 532 to 52 coins."
  tab.click(css("#order"))
  expect text_of(tab, "#coins") == "0" and text_of(tab, ".owned b") == "C♯4 | B♭5 | C6"
}

test "a recasting's bill leaves out the tunes that its bell would bring in" {
  tab = open_game(hung: [22])
  tab.type("Job", "Recast B♭5 as G5")

  // G5 reaches Mill Lane. In the first four tunes it rings 10 + 8 + 12 + 5 notes, and C6 rings 9.
  expect text_of(tab, ".fees span") == "144 → 158 coins"
}

test "the longest bill fits a phone" {
  tab = open_game(building: :tower, hung: List.filled_by(23, i => i), streets_known: 9)
  tab.resize(320, 700)
  choose_job(tab, "B5", "Recast C4 as B5")
  expect tab.is_visible(css(".fee-warning"))
  for part in ["html", ".foundry"] { expect not tab.overflows_horizontally(css(part)) }
}

test "each bill shows what its job does for the wedding's tune, whether or not it's booked" {
  tab = open_ottos_invitation()
  tab.type("Job", "Melt down B♭5")
  expect text_of(tab, ".wedding-notes") == "Otto's grand wedding 9 → 7 of 16 notes"

  tab.click("Book for 200 coins")
  for (key, job, notes) in [
    ("A5", "Recast A♭5 as A5", "9 → 12"), ("B5", "Recast B♭5 as B5", "12 → 16"),
  ] {
    choose_job(tab, key, job)
    expect text_of(tab, ".loss dd, .wedding-notes span") == "2 lb | {notes} of 16 notes"
    tab.click(css("#order"))
  }

  expect text_of(tab, "#coins, .readiness span, .lacks")
    == "200 | 16 of 16 notes | You have every bell for it"
}
