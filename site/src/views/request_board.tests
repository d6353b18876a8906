import test_tabs { BrowserTab, css, open_tab, role, wait }
import ../helpers {
  SilentSpeaker, bells_heard, choose_job, open_game, open_ottos_day, open_ottos_invitation, order,
  score_in, start_practice, text_of, wait_for_day, wait_for_note,
}
import ../sound/speaker { Speaker }

with test_tabs, Speaker = SilentSpeaker {}

test "each request shows the notes that would ring, and the fee" {
  tab = open_game()
  expect text_of(tab, ".request h3") == "Juno's Polka | Hugo's Polka | Olive's Rhyme"
  expect text_of(tab, ".covered") == "8 of 20 notes | 9 of 22 notes | 10 of 20 notes"
  expect text_of(tab, ".request button") == "Ring 16 coins | Ring 9 coins | Ring 20 coins"
  expect tab.texts(css(".occasion"))[..2] == ["Market day ×2, whole ×3", "Wedding ×1, whole ×5"]
  expect score_in(tab, ".wedding") == "o.o.o...o.oo.o.o..o..."
}

test "a score puts higher notes higher, and draws longer notes longer" {
  tab = open_game()
  (first, sixth) =
    (css(".wedding .score rect:nth-of-type(1)"), css(".wedding .score rect:nth-of-type(6)"))
  expect ["x", "y", "width"].map(name => tab.attribute(first, name)) == ["0.00%", "14.29%", "5.85%"]
  expect ["x", "y"].map(name => tab.attribute(sixth, name)) == ["18.75%", "85.71%"]
}

test "a request is rung note by note, and then paid" {
  tab = open_game()
  tab.click("Ring Juno's Polka for 16 coins")
  expect text_of(tab, ".key")
    == "For the sweep of Tinker's Yard, rung up 10 semitones, from B♭ to A♭"
  wait(600ms)
  expect tab.count(css(".sky-score .heard")) == 3 and text_of(tab, "#coins") == "35"
  wait(6s)
  expect score_in(tab, ".sky-score") == ".oo.o..o...oo.o..o.."
  expect text_of(tab, ".outcome") == "8 of 20 notes rang, for 16 coins."
  tab.reload()
  expect text_of(tab, "#coins") == "51" and text_of(tab, ".requests h2") == "Requests, day 2"
}

test "a whole tune earns the higher rate, and delights its owner" {
  tab = open_game(hung: [22, 19])

  // 17 strokes reach one street, and 5 reach two. A whole wedding pays five times that.
  tab.click("Ring Hugo's Polka for 135 coins")
  wait(7s)
  expect text_of(tab, ".outcome")
    == "22 of 22 notes rang, for 135 coins. Hugo lights a lamp for you!"
  expect text_of(tab, "header dd") == "170 | 0 lb | 1 of 36"
}

test "a request that's whole in its own key is still rung in the lowest key that ties" {
  tab = open_game(building: :tower, hung: [1, 3, 5, 22])

  // Ten strokes of each bell reach eight streets, which give 19 coins. Market day triples that.
  tab.click("Ring Olive's Rhyme for 1,140 coins")
  wait(7s)
  expect tab.has_text(css(".key"), "rung down 2 semitones, from E♭ to C♯")
  expect bells_heard()[..4] == [3, 1, 3, 1] and text_of(tab, "#coins") == "1,175"
}

test "a lamp is lit only once" {
  tab = open_game(hung: [22], delighted: [0])
  tab.click("Ring Olive's Rhyme for 60 coins")
  wait(7s)
  expect text_of(tab, ".outcome") == "20 of 20 notes rang, for 60 coins."
}

test "only one request is rung at a time" {
  tab = open_game()
  tab.double_click("Ring Juno's Polka for 16 coins")
  tab.press_in("Ring Olive's Rhyme for 20 coins", "enter")
  wait(30s)
  expect text_of(tab, "#coins") == "51"
}

test "a reload in the middle of a tune leaves the day to be rung again" {
  tab = open_game()
  tab.click("Ring Juno's Polka for 16 coins")
  wait(3s)
  tab.reload()
  wait(10s)
  expect text_of(tab, "#coins") == "35" and tab.is_enabled("Ring Juno's Polka for 16 coins")
}

test "two tabs that ring the same day are paid once" {
  (first, second) = (open_game(), open_tab("/"))
  first.click("Ring Juno's Polka for 16 coins")
  wait(1s)
  second.click("Ring Olive's Rhyme for 20 coins")
  wait(10s)
  expect text_of(first, "#coins") == "51" and text_of(second, "#coins") == "51"
  expect second.has_text(css(".outcome"), "no fee")
}

test "left alone, the ringer takes the best fee each day, and finishes a tune when told to stop" {
  tab = open_game()
  tab.click("Keep ringing")
  wait(2s)
  expect text_of(tab, ".sky-score h2") == "Olive's Rhyme"
  wait(9s)
  tab.click("Keep ringing")
  wait(1m)
  expect text_of(tab, ".requests h2") == "Requests, day 3"
}

test "the ringer would rather light a lamp than earn more" {
  tab = open_game(hung: [22, 19], delighted: [3])
  tab.click("Keep ringing")
  wait(2s)
  expect text_of(tab, ".sky-score h2") == "Olive's Rhyme"
}

test "Keep ringing is explained to someone who tabs to it" {
  tab = open_game()
  tab.press_in("New town", "tab")
  wait(1s)
  expect tab.is_focused("Keep ringing")
  expect tab.texts(role(:tooltip)) == ["The ringer takes the best request each day"]
}

test "a bell that's cast after its note was missed doesn't make the ringing card whole" {
  tab = open_game(coins: 100)
  tab.click("Ring Olive's Rhyme for 20 coins")
  wait(500ms)
  tab.click(css("#order"))
  expect text_of(tab, ".covered") == "13 of 20 notes | 17 of 22 notes | 19 of 20 notes"
  expect score_in(tab, ".playing") == "o.oooooooooooooooooo"
  wait(7s)
  expect text_of(tab, ".outcome") == "19 of 20 notes rang, for 38 coins."
}

test "the ringing card still counts a note whose bell has since been melted" {
  tab = open_game(hung: [22])
  tab.type("Job", "Melt down B♭5")
  tab.click("Ring Olive's Rhyme for 60 coins")
  wait(500ms)
  expect text_of(tab, ".playing .covered") == "20 of 20 notes Whole at last!"
  tab.click(css("#order"))
  expect text_of(tab, ".playing .covered") == "11 of 20 notes"
  wait(7s)
  expect text_of(tab, ".outcome") == "11 of 20 notes rang, for 22 coins."
}

const purse_won = "You win Otto's purse of 600, and your pledge of 200 back!"
const pledge_lost = "Your pledge of 200 for Otto's grand wedding is lost."

fn coins_in(tab: BrowserTab) -> Int {
  text_of(tab, "#coins").replace(",", "").to_int() else panic("the coins aren't a number")
}

test "Keep ringing takes a grand wedding that's whole, though its lamp was lit beforehand" {
  set_time_limit(120s)
  tab = open_ottos_invitation()
  tab.click("Book for 200 coins")
  for (key, job) in [("A5", "Recast A♭5 as A5"), ("B5", "Recast B♭5 as B5")] {
    order(tab, key, job)
  }

  tab.click("Keep ringing")
  for day in 3..=5 {
    wait_for_day(tab, day)
    expect tab.count(css(".news")) == 0
  }

  expect tab.attribute(css(".mill .lit"), "transform") == "translate(-48 0)"
  expect text_of(tab, ".when") == "Mill Lane, day 5, today!"
  expect text_of(tab, ".occasion")
    == "Grand wedding ×1, whole ×5 | Market day ×2, whole ×3 | Market day ×2, whole ×3"
  forfeit = "Ringing this forfeits your pledge of 200."
  expect text_of(tab, ".grand button, .stakes")
    == "Ring 900 coins | Fee 100 + purse 600 + pledge 200 | {forfeit} | {forfeit}"

  coins_before = coins_in(tab)
  wait_for_day(tab, 6)
  expect text_of(tab, ".outcome, .news") == "16 of 16 notes rang, for 900 coins. | {purse_won}"
  expect coins_in(tab) == coins_before + 900

  // The news can still be read once the next tune has taken the sky.
  wait(3s)
  expect tab.count(css(".news")) == 0 and tab.is_visible(purse_won)
}

test "Keep ringing stops at a grand wedding that has gaps, which loses the pledge if it's rung" {
  set_time_limit(120s)
  tab = open_ottos_invitation()
  tab.click("Book for 200 coins")
  tab.click("Keep ringing")
  for day in 3..=5 { wait_for_day(tab, day) }
  (heard_so_far, coins_before) = (bells_heard(), coins_in(tab))
  wait(1m)
  expect bells_heard() == heard_so_far and not tab.is_checked("Keep ringing")
  expect text_of(tab, ".grand .stakes") == "Keep ringing stopped: gaps would lose the pledge."

  tab.click("Ring Otto's Rhyme for 13 coins")
  wait(7s)
  expect text_of(tab, ".outcome, .news") == "9 of 16 notes rang, for 13 coins. | {pledge_lost}"
  expect coins_in(tab) == coins_before + 13

  // Otto's tune still has the most gaps.
  expect text_of(tab, ".terms h2, .stakes") == "Mabel's grand wedding"
}

test "being paid for another request loses the pledge, even if the wedding would have been whole" {
  tab = open_ottos_day([21, 23])
  (button, coins) =
    each(("Ring Olive's Rhyme for 90 coins", 290), ("Ring Juno's Polka for 36 coins", 236))
  tab.click(button)
  wait(7s)
  expect text_of(tab, ".news, .booked") == pledge_lost and coins_in(tab) == coins
}

test "neither practice nor a reload in mid-tune ends a booking, and two tabs are paid for it once" {
  set_time_limit(120s)
  first = open_ottos_day([21, 23])
  start_practice(first, "Otto's Rhyme")
  wait(7s)
  first.click("Ring Otto's Rhyme for 900 coins")
  wait(3s)
  first.reload()
  wait(7s)
  expect text_of(first, "#coins, .news, .booked") == "200 | Booked"

  second = open_tab("/")
  for tab in [first, second] {
    tab.click("Ring Otto's Rhyme for 900 coins")
    wait(1s)
  }

  wait(7s)
  expect text_of(first, "#coins, .news") == "1,100 | {purse_won}"
  expect coins_in(second) == 1100 and second.has_text(css(".outcome"), "no fee")
  expect not second.is_visible(purse_won)
}

test "a bell that's cast just in time wins the purse" {
  tab = open_ottos_day([23])
  expect text_of(tab, ".grand .stakes") == "Its gaps would lose your pledge of 200."
  tab.click("A5")
  tab.click("Ring Otto's Rhyme for 12 coins")
  tab.click(css("#order"))
  expect text_of(tab, ".grand .stakes") == "Fee 100 + purse 600 + pledge 200"
  wait(7s)
  expect coins_in(tab) == 200 - 64 + 900
  expect text_of(tab, ".outcome, .news")
    == "16 of 16 notes rang, for 900 coins. Otto lights a lamp for you! | {purse_won}"
}

test "a bell that's melted in mid-wedding loses the pledge, as its bill and both cards foretell" {
  tab = open_ottos_day([21, 23])
  choose_job(tab, "A5, yours", "Melt down A5")
  tab.click("Ring Otto's Rhyme for 900 coins")
  wait_for_note(tab, 3)
  expect text_of(tab, ".wedding-notes span") == "16 → 13 of 16 notes"
  tab.click(css("#order"))
  expect text_of(tab, ".grand .covered, .grand .stakes, .readiness span")
    == "13 of 16 notes | Its gaps would lose your pledge of 200. | 13 of 16 notes"
  wait(7s)
  expect text_of(tab, "#coins, .outcome, .news")
    == "214 | 13 of 16 notes rang, for 14 coins. | {pledge_lost}"
}
