import test_tabs { css, wait }
import ../helpers { SilentSpeaker, open_game, open_ottos_day, text_of }
import ../sound/speaker { Speaker }

with test_tabs, Speaker = SilentSpeaker {}

test "a street that's out of earshot names the bell that would reach it" {
  tab = open_game(hung: [21], streets_known: 2)
  expect tab.name_of(css(".scene"))
    == "Your bicycle has 2 bells, heard in 2 of the town's 9 streets"
  expect text_of(tab, ".street.mill text") == "Mill Lane"
  expect text_of(tab, ".street.fish text") == "Fish Row · F♯5"
}

test "a house lights up when its owner hears their tune whole" {
  tab = open_game(hung: [22, 19], streets_known: 2, delighted: [5])
  tab.click("Ring Hugo's Polka for 135 coins")
  expect tab.count(css(".lit")) == 1 and tab.count(css(".yard .dancer")) == 1
  wait(7s)
  expect tab.attribute(css(".mill .lit"), "transform") == "translate(-16 0)"
  expect tab.attribute(css(".yard .lit"), "transform") == "translate(48 0)"
}

test "coins come from the streets that each stroke reaches, and only for a request" {
  tab = open_game(hung: [22, 19], streets_known: 2)
  tab.click("G5, yours")
  expect tab.count(css(".coin")) == 0
  tab.click("Ring Hugo's Polka for 135 coins")
  wait(1400ms)
  expect ["yard", "mill", "fish"].map(street => tab.count(css(".{street} .coin"))) == [7, 2, 0]
}

test "the building shows each bell that's owned, and swings the one that's struck" {
  tab = open_game(building: :handcart, hung: [20, 15, 22])
  expect tab.count(css(".building.handcart .bronze")) == 3 and tab.count(css(".building .tin")) == 1
  tab.click("A♭5, yours")

  // It's the second deepest, so it has the second of the four hooks.
  expect tab.attribute(css(".hanging:has(.struck)"), "transform") == "translate(-16.5 -118)"
}

test "a grand wedding that's rung whole leaves bunting on its house" {
  tab = open_ottos_day([21, 23])
  tab.press("1")
  expect tab.count(css(".bunting")) == 0
  wait(7s)
  tab.reload()
  expect tab.count(css(".bunting")) == 1
  expect tab.attribute(css(".mill .house:has(.bunting)"), "transform") == "translate(-48 0)"
}

test "there's no bunting for a wedding with gaps, or for another whole tune on its day" {
  tab = open_ottos_day([20, 22])
  tab.press(each("1", "2"))
  wait(7s)
  expect text_of(tab, ".requests h2") == "Requests, day 6" and tab.count(css(".bunting")) == 0
}

test "on a phone, every street's name is large enough to read, and clear of the others" {
  set_time_limit(120s)
  tab = open_game()
  for width in [667, 639, 480, 350, 320] {
    tab.resize(width, 800)
    (scene, names) = (tab.bounding_box(css(".scene")), tab.bounding_boxes(css(".street .name")))
    expect names.size == 9
    for i, name in names {
      expect name.height >= 12.0
      expect name.x + name.width <= scene.x + scene.width
      expect name.y + name.height <= scene.y + scene.height
      for other in names[..i] {
        expect other.x + other.width < name.x or other.y + other.height < name.y
      }
    }
  }

  expect text_of(tab, ".street.fish text") == "Fish Row | F♯5"
}
