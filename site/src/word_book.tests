import test_tabs { BrowserTab, css, role, wait }
import ./helpers { make_seahorse, open_game, open_seed, play, pucks_held, view_of, waste_shots }

with test_tabs

fn first_cells(tab: BrowserTab, count: Int) -> List<Text> { tab.texts(css("dialog td"))[..count] }

test "the book counts what people have made, on any visit, and lists that first" {
  tab = open_game()
  make_seahorse(tab)
  play(tab, "port", 35, 80)
  make_seahorse(open_game())
  tab.reload()
  tab.click("Word book")
  expect tab.is_visible("Only these words couple. You've made 2 of the 495.")
  expect first_cells(tab, 9)
    == ["seahorse", "sea + horse", "2", "seaport", "sea + port", "1", "airdrop", "air + drop", "0"]
}

test "a compound is counted even if it goes straight off the end" {
  tab = open_game()
  play(tab, "black", 65, 100)
  expect tab.count(css(".pair")) == 0
  tab.click("Word book")
  expect first_cells(tab, 3) == ["blackbird", "black + bird", "1"]
}

test "a search finds a word in either half" {
  tab = open_game()
  tab.click("Word book")
  tab.type("Find a word", "pot")
  wait(1s)
  expect tab.texts(css("dialog td:first-child"))
    == ["flowerpot", "pothole", "potpie", "spotlight", "sunspot", "teapot"]
}

test "the computer's compounds aren't counted" {
  tab = open_game()
  tab.click("New game")
  tab.type("Who plays Red", "Sharp computer")
  tab.click("Start")
  wait(10s)
  expect tab.count(css(".pair.seat-0")) > 0
  tab.click("Word book")
  expect tab.is_visible("Only these words couple. You've made 0 of the 495.")
}

test "a book that can't be read starts again from nothing, and the game goes on" {
  tab = open_seed(7)
  waste_shots(tab, 3)
  played = view_of(tab)
  tab.store(:local, "word_book", `{"times_made": {"sunflower": 3, "seah`)
  tab.reload()
  expect view_of(tab) == played and pucks_held(tab) == 9 and tab.count(role(:alert)) == 0
  tab.click("Word book")
  expect tab.is_visible("Only these words couple. You've made 0 of the 495.")
}
