import test_tabs { becomes_true, css, open_tab, role, wait }
import ./helpers { compounds_of, hands, make_seahorse, open_game, open_seed, shooter }

with test_tabs

test "a first visit is a game against the computer, which takes its turn and hands back" {
  tab = open_tab("/?seed=7")
  tab.set_frame_rate(10)
  expect tab.texts(css(".player h2")) == ["You", "Webster"]
  tab.type("Power", "80")
  tab.click("Slide")
  expect becomes_true(4s, () => shooter(tab) == ["Webster"])
  expect tab.is_disabled("Slide") and tab.count(css(".hand button:disabled")) == 6
  wait(8s)
  expect shooter(tab) == ["You"] and tab.is_enabled("Slide")
  expect hands(tab).map(hand => hand.size) == [5, 5]
}

test "players can be added, named and removed, and are remembered" {
  tab = open_game()
  tab.click("New game")
  expect tab.is_disabled("Remove Red")
  tab.click("Add a player")
  tab.click("Add a player")
  expect tab.is_disabled("Add a player")
  tab.type("Green's name", " Ada ")
  tab.click("Remove Blue")
  tab.click("Start")
  expect tab.texts(css(".player h2")) == ["Red", "Ada", "Green"]
  expect tab.is_visible("Round 1 of 3") and tab.count(css(".hand button")) == 4
  tab.reload()
  expect tab.texts(css(".player h2")) == ["Red", "Ada", "Green"]
  tab.visit("/?seed=8")
  expect tab.texts(css(".player h2")) == ["Red", "Ada", "Green"]
}

test "a seat that's given to the computer is remembered" {
  tab = open_game()
  tab.click("New game")
  tab.type("Who plays Blue", "Fair computer")
  tab.click("Start")
  tab.visit("/?seed=8")
  tab.click("New game")
  expect tab.value("Who plays Blue") == "fair"
}

test "the address's seed deals only the first game" {
  tab = open_seed(7)
  first = tab.texts(css(".held"))
  tab.click("New game")
  tab.click("Start")
  expect tab.texts(css(".held")) != first
}

test "a canceled form leaves the game alone, and is forgotten" {
  tab = open_game()
  make_seahorse(tab)
  tab.click("New game")
  tab.type("Red's name", "Ada")
  tab.click("Cancel")
  expect compounds_of(tab, 0) == ["seahorse 2"] and tab.texts(css(".player h2")) == ["Red", "Blue"]
  tab.click("New game")
  expect tab.value("Red's name") == "Red"
}

test "a new game stops a puck that's sliding" {
  tab = open_game()
  tab.click("Slide")
  wait(200ms)
  tab.click("New game")
  tab.click("Start")
  wait(5s)
  expect shooter(tab) == ["Red"] and tab.count(css("#table .puck")) == 5
}

test "a computer that's lining up doesn't play in the game that replaces its own" {
  tab = open_game()
  tab.click("New game")
  tab.type("Who plays Red", "Sharp computer")
  tab.click("Start")
  wait(1s)
  tab.click("New game")
  tab.type("Who plays Red", "Person")
  tab.click("Start")
  wait(10s)
  expect shooter(tab) == ["Red"] and tab.count(css(".hand button:enabled")) == 6
}

test "a saved lineup that makes no sense is ignored" {
  tab = open_tab("/?seed=7")
  tab.store(:local, "lineup", `[{"name": "Alone", "control": "person"}]`)
  tab.reload()
  expect tab.texts(css(".player h2")) == ["You", "Webster"]
}

test "Start refuses two names that are the same, and leaves everything as it was" {
  (first, second) = each(("Ada", " ada "), ("Blue", ""), ("ÉMILE", "émile\u{a0}"))
  tab = open_game()
  make_seahorse(tab)
  saved = tab.stored(:local, "lineup")
  tab.click("New game")
  tab.type("Red's name", first)
  tab.type("Blue's name", second)
  expect tab.count(role(:alert)) == 0
  tab.click("Start")
  expect tab.texts(role(:alert)) == ["Each player needs a different name."]
  expect tab.value("Red's name") == first and tab.value("Blue's name") == second

  tab.click("Cancel")
  expect compounds_of(tab, 0) == ["seahorse 2"] and tab.texts(css(".player h2")) == ["Red", "Blue"]
  expect tab.stored(:local, "lineup") == saved and tab.address() == "/?seed=7"
}

test "any two seats can clash, and the game starts once their names differ" {
  tab = open_game()
  tab.click("New game")
  tab.click("Add a player")
  tab.type("Red's name", "Ada")
  tab.type("Green's name", "ADA")
  tab.click("Start")
  expect tab.count(role(:alert)) == 1
  tab.type("Green's name", "Adam")
  expect tab.count(role(:alert)) == 0
  tab.click("Start")
  expect tab.texts(css(".player h2")) == ["Ada", "Blue", "Adam"]
}

test "players who were saved with the same name still load" {
  tab = open_tab("/?seed=7")
  tab.store(:local, "lineup", `[{"name": "Ada"}, {"name": "Ada"}]`)
  tab.reload()
  expect tab.texts(css(".player h2")) == ["Ada", "Ada"]
}
