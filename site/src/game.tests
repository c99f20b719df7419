// What's kept through a reload, an address with a seed, a second tab and a browser that won't save.
import test_tabs { BrowserTab, becomes_true, css, open_tab, wait }
import ./helpers {
  compounds_of, counts_in_book, line_up, make_seahorse, open_game, open_seed, play, pucks_held,
  shooter, view_of, waste_shots,
}

with test_tabs

// Aims each puck straight at one that's on the table.
fn let_go(tab: BrowserTab, turn: Int) {
  if tab.texts(css(".has-partner")).first() is some(word) {
    tab.click(css(".hand button", text: word))
  }

  tab.type("Position", "{[4, 35, 65, 96][turn % 4]}")
  tab.type("Power", "{45 + turn * 7 % 40}")
  tab.click("Slide")
}

test "a whole game goes the same way, with a reload in and after every shot and round" {
  set_time_limit(240s)
  (steady, reloaded) = (open_seed(7), open_seed(7, browser: "other"))
  for round in 1..=4 {
    for turn in 0..12 {
      let_go(steady, turn)
      let_go(reloaded, turn)
      wait(100ms * (1 + turn % 6))
      expect reloaded.is_disabled("Slide")
      reloaded.reload()
      wait(5s)
      expected = view_of(steady)
      expect view_of(reloaded) == expected
      reloaded.reload()
      expect view_of(reloaded) == expected
    }

    if round == 4 { break }
    expect reloaded.is_visible("End of round {round}")
    for tab in [steady, reloaded] { tab.click("Next round") }
    reloaded.reload()
    expect view_of(reloaded) == view_of(steady)
  }

  expect counts_in_book(reloaded) == counts_in_book(steady) and counts_in_book(steady).size > 4
  reloaded.reload()
  expect reloaded.is_visible("Play again") and view_of(reloaded) == view_of(steady)

  reloaded.click("Play again")
  fresh = view_of(reloaded)
  expect reloaded.address() == "/" and reloaded.is_visible("Round 1 of 4")
  reloaded.reload()
  expect view_of(reloaded) == fresh
}

test "a compound is counted once, whenever the reload comes, and with a second tab opened then" {
  tab = open_game()
  line_up(tab, "sea", 35, 80)
  tab.click("Slide")
  wait(each(0ms, 200ms, 700ms, 4s))
  other = open_tab("/")
  if each(true, false) { tab.reload() }
  wait(4s)
  expect view_of(other) == view_of(tab) and compounds_of(tab, 0) == ["seahorse 2"]
  expect tab.texts(css(".news")) == ["Red made seahorse for 2. Over to Blue."]
  expect counts_in_book(tab) == Map.of(["seahorse"], word => (Text(word), 1))
}

test "a first visit's deal is kept, even before a shot" {
  tab = open_tab("/")
  dealt = view_of(tab)
  tab.reload()
  expect view_of(tab) == dealt
}

test "a computer takes its turn once, whether it was lining up or had let go" {
  tab = open_game()
  tab.click("New game")
  tab.type("Who plays Red", "Easy computer")
  tab.click("Start")
  wait(1s)
  tab.reload()
  expect pucks_held(tab) == 12 and becomes_true(5s, () => pucks_held(tab) == 11)
  tab.reload()
  wait(10s)
  expect pucks_held(tab) == 11 and shooter(tab) == ["Blue"]
}

test "another seed's game replaces the saved one only at its first shot" {
  tab = open_seed(7)
  start_of_seven = view_of(tab)
  for turn in 0..3 {
    let_go(tab, turn)
    wait(5s)
  }

  seven = view_of(tab)
  tab.visit("/?seed=8")
  expect pucks_held(tab) == 12 and view_of(tab) != start_of_seven
  tab.visit("/")
  expect view_of(tab) == seven and pucks_held(tab) == 9

  tab.visit("/?seed=8")
  waste_shots(tab, 1)
  eight = view_of(tab)
  tab.visit("/")
  expect view_of(tab) == eight and pucks_held(tab) == 11

  // The first three shots made roadhouse, so it's no longer wanted.
  tab.visit("/?seed=7")
  expect counts_in_book(tab).has("roadhouse")
  expect view_of(tab) == start_of_seven.map(part => part.replace("roadhouse", "footwork"))
}

test "any seed's game is known again" {
  tab = open_seed(each(0, -3, 9007199254740993, Int.max_value()))
  waste_shots(tab, 1)
  played = view_of(tab)
  tab.reload()
  expect view_of(tab) == played
}

test "Start replaces the save at once, and takes just the seed out of the address" {
  (before, after) =
    each(("/?seed=7", "/"), ("/?from=a&seed=7#top", "/?from=a#top"), ("/?seed=x", "/"))
  tab = open_game()
  make_seahorse(tab)
  tab.visit(before)
  tab.click("New game")
  tab.click("Add a player")
  tab.click("Start")
  started = view_of(tab)
  expect tab.address() == after and tab.count(css(".held")) == 3
  tab.reload()
  expect view_of(tab) == started
}

test "two tabs play on undisturbed, and the last to let go has the save" {
  (one, other) = (open_game(), open_game())
  opening = view_of(other)
  make_seahorse(one)
  expect view_of(other) == opening

  // The later shot stops first.
  line_up(one, "port", 35, 80)
  one.click("Slide")
  waste_shots(other, 1)
  wait(4s)
  expect compounds_of(one, 1) == ["seaport 2"] and pucks_held(other) == 11
  expect view_of(open_tab("/")) == view_of(other)

  waste_shots(one, 10)
  waste_shots(other, 1)
  one.click("Next round")
  expect view_of(open_tab("/")) == view_of(one) and pucks_held(other) == 10
}

test "a save that can't be read gives a new game, with the saved players and word book" {
  tab = open_game()
  make_seahorse(tab)
  whole = tab.stored(:local, "game") else panic("the game wasn't saved")
  damaged = each("nonsense", "", "null", "\{}", whole[..whole.size / 2], whole[..whole.size - 1])
  tab.store(:local, "game", damaged)
  tab.visit(each("/", "/?seed=7"))
  expect tab.is_visible("Round 1 of 4") and pucks_held(tab) == 12
  expect tab.texts(css(".player h2")) == ["Red", "Blue"] and counts_in_book(tab).has("seahorse")
}

test "the game plays on in a browser that won't save, which saves again when it can" {
  tab = open_game()
  tab.set_storage_full(true)
  make_seahorse(tab)
  expect tab.is_visible("Your changes couldn't be saved on this device.")
  play(tab, "port", 35, 80)
  expect compounds_of(tab, 1) == ["seaport 2"]

  // The notice lies over the scores, so it mustn't come back at every shot.
  tab.click("Dismiss")
  waste_shots(tab, 10)
  expect not tab.is_visible("Dismiss")
  tab.click("Next round")
  expect tab.is_visible("Round 2 of 4") and tab.texts(css(".total")) == ["0", "2"]

  tab.set_storage_full(false)
  waste_shots(tab, 1)
  played = view_of(tab)
  tab.reload()
  expect view_of(tab) == played
}

test "a reload doesn't go back to before a shot that couldn't be saved" {
  tab = open_game()
  make_seahorse(tab)
  tab.set_storage_full(true)
  play(tab, "port", 35, 80)
  tab.visit("/")
  expect pucks_held(tab) == 12 and compounds_of(tab, 0).is_empty()
}

test "the notice comes back if saving works and then fails again, whatever was being saved" {
  tab = open_game()
  control = each("Slide", "Hints")
  for is_full in [true, false, true] {
    tab.set_storage_full(is_full)
    tab.click(control)
    wait(4s)
    expect tab.is_visible("Your changes couldn't be saved on this device.") == is_full
    if is_full { tab.click("Dismiss") }
  }
}
