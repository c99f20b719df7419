import test_tabs { BrowserTab, css }
import ./helpers { line_up, make_seahorse, open_game, place_of }

with test_tabs

fn caption_of(tab: BrowserTab) -> List<Text> { tab.texts(css(".caption")) }

test "hints mark the partners of the chosen puck, until they're turned off" {
  tab = open_game()
  line_up(tab, "sea", 35, 80)
  expect tab.count(css(".halo")) == 2
  expect tab.count(css("[data-around=horse], [data-around=bird]")) == 2
  expect tab.texts(css(".has-partner")) == ["black", "box", "sea", "snow"]
  expect caption_of(tab) == ["seahorse"]

  tab.click("Hints")
  expect tab.count(css(".halo, .has-partner, .caption")) == 0
  tab.reload()
  expect tab.count(css(".halo, .has-partner, .caption")) == 0 and tab.count(css(".guide")) == 1
}

test "the guide ends against the first puck in the way" {
  tab = open_game()
  line_up(tab, "wood", 35, 80)
  expect place_of(tab, ".guide .ghost").0.is_near(478.6 - 42.0 - 39.0, 3.0)
  expect caption_of(tab).is_empty()
}

test "the guide tells a nudge from a split and a steal" {
  tab = open_game()
  make_seahorse(tab)
  line_up(tab, "port", 35, 40)
  expect caption_of(tab).is_empty()
  line_up(tab, "port", 35, 80)
  expect caption_of(tab) == ["seaport!"]
  line_up(tab, "shoe", 35, 80)
  expect caption_of(tab) == ["split!"]
}

test "the guide warns of a shot that would be lost" {
  tab = open_game()
  line_up(tab, "sea", 50, 1)
  expect caption_of(tab) == ["too short"]
  line_up(tab, "sea", 68, 100, angle: -85)
  expect caption_of(tab) == ["too far"]
}

test "a puck that's banked off a rail stops where the guide said" {
  tab = open_game()
  line_up(tab, "wood", 20, 25, angle: -450)
  expected = place_of(tab, ".guide .ghost")
  expect (tab.attribute(css("polyline"), "points") else "").words().list().size == 3
  tab.click("Slide")
  test_tabs.wait(3s)
  expect place_of(tab, "[data-word=wood]") == expected
}

test "arrows show the gesture until the first shot has been played" {
  tab = open_game()
  expect tab.count(css(".pull-hint")) == 1
  make_seahorse(tab)
  expect tab.count(css(".pull-hint")) == 0
}
