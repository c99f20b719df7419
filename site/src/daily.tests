// Opening a daily table, playing on it, and what's kept of it and of the game that waits.
import test_tabs { BrowserTab, becomes_true, css, open_blank_tab, open_tab, wait }
import time
import ./helpers {
  compounds_of, counts_in_book, figures, hand_of, hands, line_up, make_seahorse, on_table,
  open_daily, open_game, people, play, play_all, seat, shooter, view_of, waste_shots,
}

with test_tabs

const refusal = "There's no table for that date."

fn heading(tab: BrowserTab) -> List<Text> { tab.texts(css(".round")) }

test "a date has the same words, places and par in any browser, on any day" {
  set_time_limit(120s)
  tab = open_daily()
  expect tab.address() == "/?daily=2027-03-01" and heading(tab) == ["2027-03-01 Par 20"]
  expect hand_of(tab) == ["arm", "boat", "camp", "egg", "gold", "milk", "tub", "watch"]
  expect on_table(tab).size == 8
  expect tab.texts(css(".player h2")) == ["You", "Webster"]
    and tab.texts(css(".total")) == ["0", "5"]
  expect compounds_of(tab, 1) == ["underdog 3", "buttercup 2"] and compounds_of(tab, 0).is_empty()
  opening = view_of(tab)

  wait(24h * 4)
  other = open_blank_tab(browser: "other")
  other.set_time_zone("Pacific/Auckland")
  other.store(:local, "word_book", `{"times_made": {"underdog": 40, "buttermilk": 9}}`)
  seat(other, people(["Red", "Blue", "Green", "Purple"]))
  other.visit("/?daily=2027-03-01")
  expect view_of(other) == opening and hand_of(other) == hand_of(tab)
  other.click("New game")
  expect other.value("Purple's name") == "Purple"
}

test "earlier dates keep their tables, at the end of a year and on a leap day too" {
  set_time_limit(120s)
  wait((time.parse("2028-05-15T12:00:00Z") else panic("that is no time")) - Clock.now())
  tab = open_tab("/?daily=2027-07-04")
  expect heading(tab) == ["2027-07-04 Par 15"]
  expect compounds_of(tab, 1) == ["treetop 2", "footprint 3"]
  expect hand_of(tab) == ["comb", "hand", "house", "lady", "path", "stand", "stone", "table"]
  tab.visit("/?daily=2027-12-31")
  expect heading(tab) == ["2027-12-31 Par 17"]
  expect compounds_of(tab, 1) == ["downfall 3", "outset 2"]
  tab.visit("/?daily=2028-02-29")
  expect heading(tab) == ["2028-02-29 Par 18"]
  expect compounds_of(tab, 1) == ["sunspot 2", "eggshell 3"]
}

test "today is the device's date, and Daily moves on at midnight though the open table doesn't" {
  set_time_limit(120s)
  tab = open_blank_tab()
  tab.set_time_zone("Pacific/Honolulu")
  tab.visit("/")
  tab.click("Daily")
  expect tab.address() == "/?daily=2027-02-28"
  wait(2h)
  expect heading(tab) == ["2027-02-28 Par 18"]
  tab.click("Daily")
  expect heading(tab) == ["2027-03-01 Par 20"]
}

test "any other value opens today's table, says so, and stays that table after midnight" {
  set_time_limit(120s)
  tab = open_tab("/?daily={each("2027-03-02", "2026-12-31", "2027-02-30", "soon", "")}")
  expect heading(tab) == ["2027-03-01 Par 20"] and tab.is_visible(refusal)
  wait(24h)
  tab.reload()
  expect heading(tab) == ["2027-03-01 Par 20"] and not tab.is_visible(refusal)
}

test "a seed beside a date is ignored, and a seed alone deals as it did" {
  set_time_limit(120s)
  tab = open_tab("/?daily=2027-01-01&seed=7")
  expect heading(tab) == ["2027-01-01 Par 16"] and not tab.is_visible(refusal)
  expect view_of(tab) == view_of(open_tab("/?daily=2027-01-01"))
  seven = open_tab("/?seed=7")
  expect on_table(seven) == ["road", "foot", "room", "side"]

  tab.click("Back to game")
  started = view_of(tab)
  expect tab.address() == "/" and hand_of(tab) != hand_of(seven)
  tab.reload()
  expect view_of(tab) == started
}

test "a shot makes news, shows hints and counts in the word book, and Webster doesn't answer" {
  set_time_limit(120s)
  tab = open_daily()
  tab.click(css(".hand button", text: "milk"))
  expect tab.attribute(css(".halo"), "data-around") == "butter"
  play(tab, "milk", 47, 96)
  expect tab.texts(css(".news")) == ["You split buttercup and made buttermilk for 2. Your turn."]
  expect counts_in_book(tab).get("buttermilk") == 1
  wait(10s)
  expect shooter(tab) == ["You"] and hand_of(tab).size == 7
}

test "the game waits, and each date's attempt is kept apart" {
  set_time_limit(120s)
  tab = open_game()
  tab.click("New game")
  tab.type("Who plays Blue", "Easy computer")
  tab.click("Start")
  waste_shots(tab, 1)
  expect becomes_true(15s, () => tab.is_enabled("Slide"))
  waste_shots(tab, 1)
  expect shooter(tab) == ["Blue"]
  game = tab.texts(css(".player, .news"))

  tab.click("Daily")
  waste_shots(tab, 1)
  line_up(tab, "milk", 47, 96)
  tab.click("Slide")
  wait(200ms)
  tab.reload()
  two_shots_in = view_of(tab)
  expect hand_of(tab).size == 6 and tab.is_enabled("Slide") and counts_in_book(tab).size > 0
  tab.visit("/?daily=2027-02-28")
  waste_shots(tab, 1)
  expect hand_of(tab).size == 7

  tab.click("Back to game")
  expect tab.address() == "/" and tab.texts(css(".player, .news")) == game
  wait(30s)
  expect hands(tab).map(hand => hand.size) == [4, 4]
  tab.click("Daily")
  expect view_of(tab) == two_shots_in
}

test "leaving in the middle of a shot shows it finished on return, either way" {
  set_time_limit(120s)
  tab = open_game()
  line_up(tab, "sea", 35, 80)
  tab.click("Slide")
  wait(200ms)
  tab.click("Daily")
  line_up(tab, "milk", 47, 96)
  tab.click("Slide")
  wait(200ms)
  tab.back()
  expect tab.address() == "/?seed=7" and compounds_of(tab, 0) == ["seahorse 2"]
  tab.forward()
  expect hand_of(tab).size == 7 and tab.is_enabled("Slide")
  expect counts_in_book(tab).get("seahorse") == 1 and counts_in_book(tab).get("buttermilk") == 1
}

test "Back to game returns to the saved game, and not to a seed's that hadn't begun" {
  set_time_limit(120s)
  tab = open_game()
  make_seahorse(tab)
  saved = view_of(tab)
  tab.visit("/?seed=8")
  tab.click("Daily")
  tab.click("Back to game")
  expect tab.address() == "/" and view_of(tab) == saved
}

test "Start leaves the daily table, and keeps its attempt" {
  set_time_limit(120s)
  tab = open_daily()
  play(tab, "milk", 47, 96)
  attempt = view_of(tab)
  tab.click("New game")
  tab.click("Start")
  expect tab.address() == "/" and tab.texts(css(".player h2")) == ["Red", "Blue"]
  tab.reload()
  expect heading(tab) == ["Round 1 of 4"]
  tab.click("Daily")
  expect view_of(tab) == attempt
}

test "in a browser that won't save, the table and the game both play on until a reload" {
  set_time_limit(120s)
  tab = open_game()
  tab.click("Daily")
  waste_shots(tab, 1)
  tab.set_storage_full(true)
  waste_shots(tab, 1)
  expect tab.is_visible("Your changes couldn't be saved on this device.")
  tab.click("Back to game")
  make_seahorse(tab)
  tab.click("Daily")
  expect hand_of(tab).size == 6
  tab.click("Back to game")
  expect compounds_of(tab, 0) == ["seahorse 2"]
  tab.visit("/?daily=2027-03-01")
  expect hand_of(tab).size == 8
}

test "Back shows an attempt's saved shots, and not an earlier one that couldn't be saved" {
  set_time_limit(120s)
  tab = open_daily()
  tab.set_storage_full(true)
  waste_shots(tab, 1)
  tab.click("Back to game")
  tab.set_storage_full(false)
  waste_shots(open_tab("/?daily=2027-03-01"), 3)
  tab.back()
  expect hand_of(tab).size == 5
}

// February 28 opens with Webster's milkweed and goldfield, which are worth 2 each.
test "a compound of Webster's is still his after a gentle push, and yours if it splits and rejoins" {
  set_time_limit(120s)
  (shot, news, yours, websters, score) = each(
    (("fish", 76, 0, 55), "You moved milkweed from 2 to 3.", "", "milkweed 3,goldfield 2", "-5"),
    (
      ("stone", 64, -200, 100),
      "You took goldfield from Webster for 3.",
      "goldfield 3",
      "milkweed 2",
      "1",
    ),
  )
  tab = open_game()
  tab.visit("/?daily=2027-02-28")
  expect compounds_of(tab, 1) == ["milkweed 2", "goldfield 2"]
  play_all(tab, [shot])
  expect tab.texts(css(".last-shot")) == [news]
  expect compounds_of(tab, 0).join(",") == yours and compounds_of(tab, 1).join(",") == websters
  waste_shots(tab, 7)
  expect figures(tab)[0] == score
}
