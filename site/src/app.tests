import test_tabs { becomes_true, css, open_tab, wait }
import ./helpers {
  compounds_of, line_up, make_seahorse, open_game, open_game_of_four, open_seed, place_of, play,
  shooter, waste_shots,
}

with test_tabs

test "a round opens with four pucks on the table and one on the launch line" {
  tab = open_game()
  expect tab.texts(css("#table .puck")) == ["sand", "horse", "bird", "house", "black"]
  expect place_of(tab, "[data-word=horse]") == (478.6, 180.0)
  expect tab.texts(css(".hand button")) == ["black", "box", "ground", "sea", "snow", "wood"]
  expect tab.texts(css(".seat-1 .held")) == ["back · out · port · shoe · work · worm"]
  expect shooter(tab) == ["Red"] and tab.texts(css(".total")) == ["0", "0"]
}

test "a seed deals its own words, and another deals others" {
  tab = open_seed(7)
  dealt = tab.texts(css("#table .puck"))
  expect dealt == ["road", "foot", "room", "side", "boat"]
  expect place_of(tab, "[data-word=foot]") == (478.6, 180.0)
  expect tab.texts(css(".held"))
    == ["boat · house · pack · rest · time · water", "back · bed · man · out · up · work"]
  tab.visit("/?seed=8")
  expect tab.texts(css("#table .puck")) != dealt
}

test "README.md's first shot plays as it says" {
  tab = open_tab("/?seed=7")
  expect tab.texts(css(".player h2")) == ["You", "Webster"]
  line_up(tab, "rest", 65, 60)
  expect tab.texts(css(".caption")) == ["restroom"]
  tab.click("Slide")
  expect becomes_true(5s, () => shooter(tab) == ["Webster"])
  expect tab.texts(css(".last-shot")) == ["You made restroom for 3."]
}

test "the sliders move the chosen puck, and say how they're set" {
  tab = open_game()
  line_up(tab, "snow", 10, 73, angle: -125)
  expect place_of(tab, ".ready [data-word=snow]") == (170.0, 84.0)
  expect tab.texts(css(".controls b")) == ["10", "12.5° left", "73%"]
}

test "a compound is drawn and counted as its maker's, and then the turn passes" {
  tab = open_game()
  make_seahorse(tab)
  expect tab.texts(css(".pair.seat-0 text")) == ["sea", "horse", "2"]
  expect tab.texts(css(".name-tag.seat-0")) == ["seahorse"]
  expect place_of(tab, ".clasp").0.is_near(682.0, 4.0)
  expect compounds_of(tab, 0) == ["seahorse 2"] and compounds_of(tab, 1).is_empty()
  expect tab.texts(css(".seat-0 .pending")) == ["+2"] and tab.texts(css(".total")) == ["0", "0"]
  expect tab.texts(css(".seat-0 .held")) == ["black · box · ground · snow · wood"]
  expect shooter(tab) == ["Blue"] and tab.texts(css(".ready")) == ["back"]
}

test "a hard hit steals half of a rival's compound" {
  tab = open_game()
  make_seahorse(tab)
  play(tab, "port", 35, 80)
  expect compounds_of(tab, 0).is_empty() and compounds_of(tab, 1) == ["seaport 2"]
  expect tab.texts(css(".pair.seat-1 .puck")) == ["sea", "port"]
}

test "a soft hit doesn't" {
  tab = open_game()
  make_seahorse(tab)
  play(tab, "port", 35, 40)
  expect compounds_of(tab, 0) == ["seahorse 2"] and compounds_of(tab, 1).is_empty()
}

test "at a table of four, each card has its own player's words and compounds" {
  tab = open_game_of_four()
  expect tab.texts(css(".held"))
    == ["box · ground · wood", "back · shoe · worm", "black · sea · snow", "out · port · work"]
  waste_shots(tab, 2)
  make_seahorse(tab)
  expect compounds_of(tab, 2) == ["seahorse 2"] and tab.texts(css(".player li")).size == 1
  expect tab.texts(css(".pair.seat-2 .puck")) == ["sea", "horse"]
  expect tab.texts(css(".name-tag.seat-2")) == ["seahorse"] and shooter(tab) == ["Purple"]
}

test "a clasp is drawn where its halves join, which isn't midway between them" {
  tab = open_game()
  make_seahorse(tab)
  (sea, horse) = (place_of(tab, "[data-word=sea]").0, place_of(tab, "[data-word=horse]").0)
  expect place_of(tab, ".clasp").0.is_near(sea + (horse - sea) * 36.0 / 78.0, 0.2)
}

test "a double click slides one puck, and the controls wait for it to stop" {
  tab = open_game()
  tab.double_click("Slide")
  wait(300ms)
  expect tab.is_disabled("Slide") and tab.is_disabled("Power") and tab.is_disabled("box")
  wait(4s)
  expect tab.is_enabled("Slide") and shooter(tab) == ["Blue"]
  expect tab.count(css(".hand button")) == 6
}

test "a shot ends in the same place at any frame rate, even if the tab is hidden partway" {
  (slow, fast) = (open_game(), open_game())
  make_seahorse(slow)
  fast.set_frame_rate(144)
  line_up(fast, "sea", 35, 80)
  fast.click("Slide")
  wait(300ms)
  fast.hide()
  wait(1m)
  fast.show()
  wait(3s)
  expect place_of(fast, ".clasp") == place_of(slow, ".clasp")
}

test "sound can be turned on, stays on, and doesn't get in the way of a steal" {
  tab = open_game()
  expect tab.attribute("Sound", "aria-pressed") == "false"
  tab.click("Sound")
  tab.reload()
  expect tab.attribute("Sound", "aria-pressed") == "true"
  make_seahorse(tab)
  play(tab, "port", 35, 80)
  expect compounds_of(tab, 1) == ["seaport 2"] and tab.browser_messages().is_empty()
}

test "the table and the hand fit the window, from a phone to a desktop" {
  tab = open_game()
  for (width, height) in [
    (360, 640), (390, 800), (820, 380), (768, 1024), (1280, 720), (1920, 1080),
  ] {
    tab.resize(width, height)
    expect not tab.overflows_horizontally(css("html"))
    (picture, hand) = (tab.bounding_box(css("#table")), tab.bounding_box(css(".hand")))
    expect not picture.overlaps(hand)
    expect max(picture.y + picture.height, hand.y + hand.height) <= F64(height)
    expect (max(picture.width, picture.height) / min(picture.width, picture.height)).is_near(
      1190.0 / 524.0,
      0.005,
    )
  }
}

test "clicking, typing and reloading at random breaks nothing" {
  set_time_limit(120s)
  open_game().run_random_steps(80)
}

test "a compound's name is written below it, unless the rail is in the way" {
  tab = open_game()
  make_seahorse(tab)
  play(tab, "work", 96, 70)
  expect place_of(tab, ".name-tag.seat-0").1 > place_of(tab, ".seat-0 .clasp").1 + 50.0
  expect place_of(tab, ".name-tag.seat-1").1 < place_of(tab, ".seat-1 .clasp").1 - 50.0
}

test "each zone is painted where it scores" {
  tab = open_game()
  for (zone, start, width, points) in [
    ("near", 270, 300, "1"), ("middle", 570, 220, "2"), ("far", 790, 170, "3"),
    ("brink", 960, 120, "5"),
  ] {
    expect tab.attribute(css(".{zone} rect"), "x") == "{start}"
    expect tab.attribute(css(".{zone} rect"), "width") == "{width}"
    expect tab.attribute(css(".{zone} path"), "d") == "M {start} 0 V 480"
    expect tab.texts(css(".{zone} text")) == [points, points]
  }
}
