import test_tabs { wait }
import ../helpers { SilentSpeaker, bells_heard, open_game, text_of }

with test_tabs, Speaker = SilentSpeaker {}

test "a missing note is a silence of the same length" {
  tab = open_game(hung: [22])
  tab.click("Ring Hugo's Polka for 17 coins")

  // A tick is 180 ms. The sixth and seventh notes are missing, and the eighth comes at tick 8.
  wait(1400ms)
  expect bells_heard() == [24, 22, 24, 22, 24]
  wait(100ms)
  expect bells_heard() == [24, 22, 24, 22, 24, 22]
  wait(5s)
  expect bells_heard().size == 17
}

test "muting lasts through a reload, and the town still pays" {
  tab = open_game()
  tab.click("Mute")
  tab.reload()
  tab.click("Ring Juno's Polka for 16 coins")
  wait(7s)
  expect bells_heard().is_empty() and text_of(tab, "#coins") == "51"
}
