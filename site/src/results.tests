import test_tabs { css, wait }
import ./helpers {
  compounds_of, hand_of, make_seahorse, on_table, open_afresh, open_game, open_game_of_four, people,
  play, saved_game, shooter, wanted_line, waste_shots,
}

with test_tabs

test "a round's compounds are added to the totals when it ends, and the next starts afresh" {
  tab = open_game()
  make_seahorse(tab)
  waste_shots(tab, 10)
  expect not tab.is_visible("End of round 1") and tab.texts(css(".total")) == ["0", "0"]
  waste_shots(tab, 1)
  expect tab.is_visible("End of round 1") and tab.texts(css(".results b")) == ["+2", "+0"]
  expect tab.texts(css(".total")) == ["2", "0"] and tab.count(css(".pending")) == 0
  expect tab.is_disabled("Slide") and tab.is_focused("Next round")

  tab.click("Next round")
  expect tab.is_visible("Round 2 of 4") and shooter(tab) == ["Blue"]
  expect tab.texts(css(".total")) == ["2", "0"] and compounds_of(tab, 0).is_empty()
  expect tab.count(css("#table .puck")) == 5 and tab.count(css(".hand button")) == 6

  waste_shots(tab, 12)
  expect tab.is_visible("End of round 2") and tab.texts(css(".results b")) == ["+0", "+0"]
  expect tab.texts(css(".total")) == ["2", "0"]
}

test "the totals wait for a round's last shot to stop, though it's already saved" {
  tab = open_game()
  make_seahorse(tab)
  waste_shots(tab, 10)
  tab.type("Power", "1")
  tab.click("Slide")
  wait(100ms)
  expect saved_game(tab).contest.total(0) == 2 and tab.texts(css(".total")) == ["0", "0"]
  wait(1s)
  expect tab.texts(css(".total")) == ["2", "0"]
}

test "after four rounds the higher total wins, and playing again starts from nothing" {
  set_time_limit(120s)
  tab = open_game()
  make_seahorse(tab)
  waste_shots(tab, 11)
  for _ in 0..3 {
    tab.click("Next round")
    waste_shots(tab, 12)
  }

  expect tab.texts(css(".results h2")) == ["Red won!"]
    and tab.texts(css(".results b")) == ["2", "0"]
  expect tab.texts(css(".results small")) == ["2 + 0 + 0 + 0", "0 + 0 + 0 + 0"]
  tab.click("Play again")
  expect tab.is_visible("Round 1 of 4") and tab.texts(css(".total")) == ["0", "0"]
}

// The work reaches the house at 871 or 998, and 0.46 of that carries the clasp from 561 to 764 or
// 828. So Purple either ties with Green's seahorse, or beats it.
test "the third and fourth players' points count, and players who tie share the win" {
  set_time_limit(120s)
  (power, points, verdict) = each((70, 2, "Green and Purple tied!"), (80, 3, "Purple won!"))
  tab = open_game_of_four()
  waste_shots(tab, 2)
  make_seahorse(tab)
  play(tab, "work", 96, power)
  waste_shots(tab, 8)
  expect tab.texts(css(".results b")) == ["+0", "+0", "+2", "+{points}"]
  expect tab.texts(css(".total")) == ["0", "0", "2", "{points}"]

  for first in ["Blue", "Green", "Purple"] {
    tab.click("Next round")
    expect shooter(tab) == [first]
    waste_shots(tab, 12)
  }

  expect tab.texts(css(".results h2")) == [verdict]
  expect tab.texts(css(".results b")) == ["0", "0", "2", "{points}"]
  expect tab.texts(css(".results small"))[2..] == ["2 + 0 + 0 + 0", "{points} + 0 + 0 + 0"]
}

test "three players at seed 7 have three rounds, and can all tie" {
  set_time_limit(120s)
  tab = open_afresh("/?seed=7", lineup: people(["Red", "Blue", "Green"]))
  for wanted in ["roadhouse", "seaweed"] {
    expect wanted_line(tab) == ["Wanted: {wanted}"]
    waste_shots(tab, 12)
    tab.click("Next round")
  }

  expect wanted_line(tab) == ["Wanted: roadside"] and shooter(tab) == ["Green"]
  expect hand_of(tab) == ["out", "play", "side", "time"]
  expect on_table(tab).sorted() == ["fire", "gold", "house", "road"]
  waste_shots(tab, 12)
  expect tab.texts(css(".results h2")) == ["Red, Blue and Green tied!"]
}
