import test_tabs { css, role, wait }
import ../helpers { SilentSpeaker, open_game, text_of }
import ../sound/speaker { Speaker }

with test_tabs, Speaker = SilentSpeaker {}

test "the keys do what the help says" {
  tab = open_game()
  tab.press("?")
  expect tab.is_visible(role(:dialog, "How to play"))
  tab.press("escape")

  tab.press("2")
  wait(7s)
  expect text_of(tab, "#coins") == "44"
  for key in ["m", "k"] { tab.press(key) }
  expect tab.is_visible("Unmute") and tab.is_checked("Keep ringing")
  tab.press("b")
  expect tab.is_visible(role(:dialog, "Tune book"))
}

test "holding M a moment too long still mutes the page" {
  tab = open_game()
  tab.key_down("m")
  tab.key_repeat("m")
  tab.key_up("m")
  expect tab.is_visible("Unmute")
}

test "holding any shortcut's key does just what tapping it does" {
  set_time_limit(120s)
  key = commands[each(0..commands.size)].keys
  screens = [0, 1].map(repeats => {
    tab = open_game()
    tab.store(:local, "muted", none)
    tab.key_down(key)
    wait(7s)
    for _ in 0..repeats { tab.key_repeat(key) }
    tab.key_up(key)
    screen = tab.screen()
    tab.close()
    screen
  })

  expect screens[0] == screens[1]
}

test "the help explains grand weddings" {
  tab = open_game()
  tab.click("Help")
  expect tab.has_text(role(:dialog, "How to play"), "pledging a third of its purse")
}

test "the help lists the key for hearing a tune again" {
  tab = open_game()
  tab.click("Help")
  position = tab.texts(css(".help dt")).find("Hear it again") else panic("it isn't listed")
  expect tab.texts(css(".help dd"))[position] == "R"
}

test "at 1280 by 800, all of the help is in view, with its margin" {
  tab = open_game()
  tab.click("Help")
  (help, keys) = (tab.bounding_box(css(".help")), tab.bounding_box(css(".help dl")))
  expect keys.y + keys.height + 20.0 <= help.y + help.height <= 800.0
}
