import test_tabs { wait }
import ../helpers { SilentSpeaker, bells_heard, open_game, text_of }

with test_tabs, Speaker = SilentSpeaker {}

fn bells_prepared() -> List<Int> { Speaker.prepare.calls.map(call => call.args.bell) }

test "a missing note is a silence of the same length" {
  tab = open_game(hung: [22])
  tab.click("Ring Hugo's Polka for 17 coins")

  // A tick is 180 ms. The sixth and seventh notes are missing, and the eighth comes at tick 8.
  wait(1400ms)
  expect bells_heard() == [24, 22, 24, 22, 24]
  wait(100ms)
  expect bells_heard() == [24, 22, 24, 22, 24, 22]
  wait(5s)
  expect bells_heard().size == 17
}

test "each bell's sound is prepared a note ahead, unless it won't be heard" {
  tab = open_game(hung: [22])
  tab.click("Ring Hugo's Polka for 17 coins")
  expect bells_heard() == [24] and bells_prepared() == [22]

  // The sixth and seventh notes are missing.
  wait(1100ms)
  expect bells_prepared() == [22, 24, 22, 24]
  tab.click("Mute")
  wait(6s)
  expect bells_prepared().size == 4
}

test "muting lasts through a reload, and the town still pays" {
  tab = open_game()
  tab.click("Mute")
  tab.reload()
  tab.click("Ring Juno's Polka for 16 coins")
  wait(7s)
  expect bells_heard().is_empty() and text_of(tab, "#coins") == "51"
}
