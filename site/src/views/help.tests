import test_tabs { role, wait }
import ../helpers { SilentSpeaker, open_game, text_of }
import ../sound/speaker { Speaker }

with test_tabs, Speaker = SilentSpeaker {}

test "the keys do what the help says" {
  tab = open_game()
  tab.press("?")
  expect tab.is_visible(role(:dialog, "How to play"))
  tab.press("escape")

  tab.press("2")
  wait(7s)
  expect text_of(tab, "#coins") == "44"
  for key in ["m", "k"] { tab.press(key) }
  expect tab.is_visible("Unmute") and tab.is_checked("Keep ringing")
  tab.press("b")
  expect tab.is_visible(role(:dialog, "Tune book"))
}

test "holding M a moment too long still mutes the page" {
  tab = open_game()
  tab.key_down("m")
  tab.key_repeat("m")
  tab.key_up("m")
  expect tab.is_visible("Unmute")
}
