// The line that names a round's wanted compound, and when it says that it's found.
import test_tabs { becomes_true, css, wait }
import ./dealing_in { expect_one_wanted, expect_usual_shape, in_some_game, start_lacking }
import ./helpers {
  all_but, compounds_of, counts_in_book, line_up, open_afresh, open_daily_lacking, open_game,
  open_seed, play, set_book, start_game, view_of, wanted_line, waste_shots,
}
import ./shot_search { has_coupled, has_split, let_go_where, line_up_where, worth_of }

with test_tabs

test "a round wants one of its compounds, through a shot, Hints, a reload and the book's changes" {
  tab = open_game()
  start_game(tab)
  expect_one_wanted(tab)
  line = wanted_line(tab)
  waste_shots(tab, 1)
  tab.click("Hints")
  expect tab.is_visible(css(".wanted")) and wanted_line(tab) == line
  tab.reload()
  expect tab.is_visible(css(".wanted")) and wanted_line(tab) == line

  set_book(tab, all_but([]))
  expect wanted_line(tab) == line
  tab.reload()
  expect wanted_line(tab) == line
}

// In seed 7, Red holds rest, and room lies at position 65.
test "a reload while the finding shot slides shows it found, and another tab's round still wants it" {
  tab = open_game()
  set_book(tab, all_but(["restroom"]))
  (finder, other) = (open_seed(7), open_seed(7))
  line_up(finder, "rest", 65, 60)
  finder.click("Slide")
  wait(200ms)
  expect wanted_line(finder) == ["Wanted: restroom"]
  finder.reload()
  expect wanted_line(finder) == ["Found: restroom"] and counts_in_book(finder).get("restroom") == 1
  expect wanted_line(other) == ["Wanted: restroom"]
}

test "it's found once the shot stops, scores as usual, and stays found after it's split" {
  set_time_limit(120s)
  tab = start_lacking("sunflower")
  in_some_game(tab, () => let_go_where(tab, (board, _) => worth_of(board, "sunflower") == 2))
  expect becomes_true(2s, () => tab.count(css(".pair")) > 0)
  expect tab.is_disabled("Slide") and wanted_line(tab) == ["Wanted: sunflower"]
  wait(5s)
  expect wanted_line(tab) == ["Found: sunflower"] and compounds_of(tab, 0) == ["sunflower 2"]
  expect counts_in_book(tab).size == 495

  expect let_go_where(tab, (board, events) => {
    has_split(board, events, "sunflower") and worth_of(board, "sunflower") is none
  })

  wait(5s)
  expect wanted_line(tab) == ["Found: sunflower"] and compounds_of(tab, 0).is_empty()
  tab.reload()
  waste_shots(tab, 10)
  expect wanted_line(tab) == ["Found: sunflower"]

  tab.click("Next round")
  expect wanted_line(tab).is_empty()
  expect_usual_shape(tab, 2)
}

test "it's found even if it doesn't outlast the shot" {
  set_time_limit(120s)
  tab = start_lacking("sunflower")
  in_some_game(tab, () => let_go_where(tab, (board, events) => {
    has_coupled(board, events, "sunflower") and worth_of(board, "sunflower") is none
  }))

  wait(5s)
  expect wanted_line(tab) == ["Found: sunflower"]
}

// The computer seldom picks sunflower from a full hand, so here it has only sun, and Blue has tea.
const two_pucks_left = """
  \{"lineup": [\{"name": "Webster", "control": "fair"}, \{"name": "Blue"}],
  "wanted": \{"head": "sun", "tail": "flower"},
  "contest": \{"seed": 7, "player_count": 2, "round": \{"hands": [[0], [1]], "shooter": 0,
  "board": \{"couplings": \{"words": ["sun", "tea", "flower", "cup"], "bonds": []},
  "discs": [null, null, \{"position": \{"x": 400, "y": 240}, "radius": 45}, null]}}}}
  """

test "it's still wanted if the computer forms it, and found if a person's hit makes it rejoin" {
  set_time_limit(120s)
  tab = open_game()
  set_book(tab, all_but(["sunflower"]))
  tab.store(:local, "game", two_pucks_left)
  tab.visit("/")
  wait(10s)
  expect tab.texts(css(".name-tag.seat-0")) == ["sunflower"]
  expect wanted_line(tab) == ["Wanted: sunflower"] and counts_in_book(tab).size == 494
  expect let_go_where(tab, (board, events) => {
    has_coupled(board, events, "sunflower") and worth_of(board, "sunflower") is not none
  })

  wait(5s)
  expect tab.has_text(css(".news"), "Blue took sunflower from Webster")
  expect wanted_line(tab) == ["Found: sunflower"] and counts_in_book(tab).size == 495
}

// A deal seldom has these the wrong way round: Red holds boat, and house is on the table.
const boat_in_hand = """
  \{"lineup": [\{"name": "Red"}, \{"name": "Blue"}], "wanted": \{"head": "house", "tail": "boat"},
  "contest": \{"seed": 7, "player_count": 2, "round": \{"hands": [[0], [1]], "shooter": 0,
  "board": \{"couplings": \{"words": ["boat", "tea", "house", "cup"], "bonds": []},
  "discs": [null, null, \{"position": \{"x": 400, "y": 240}, "radius": 42}, null]}}}}
  """

test "boathouse isn't the houseboat that's wanted" {
  set_time_limit(120s)
  tab = open_game()
  set_book(tab, all_but(["houseboat"]))
  tab.store(:local, "game", boat_in_hand)
  tab.visit("/")
  expect let_go_where(tab, (board, events) => {
    worth_of(board, "boathouse") is not none and not has_coupled(board, events, "houseboat")
  })

  wait(5s)
  expect tab.has_text(css(".news"), "made boathouse") and wanted_line(tab) == ["Wanted: houseboat"]
}

test "an attempt keeps its compound from the moment it opens, and Try again chooses afresh" {
  set_time_limit(120s)
  tab = open_daily_lacking(["buttermilk", "bathtub", "sunflower"])
  expect wanted_line(tab) == ["Wanted: buttermilk"]
  set_book(tab, all_but(["bathtub"]))
  tab.reload()
  expect wanted_line(tab) == ["Wanted: buttermilk"]

  line_up(tab, "milk", 47, 96)
  tab.click("Slide")
  expect becomes_true(2s, () => tab.has_text(css(".player.seat-0"), "buttermilk"))
  expect tab.is_disabled("Slide") and wanted_line(tab) == ["Wanted: buttermilk"]
  wait(5s)
  expect wanted_line(tab) == ["Found: buttermilk"] and compounds_of(tab, 0) == ["buttermilk 2"]
  tab.click("Back to game")
  expect wanted_line(tab).is_empty()
  tab.click("Daily")
  waste_shots(tab, 7)
  expect wanted_line(tab) == ["Found: buttermilk"]
  tab.click("Try again")
  expect wanted_line(tab) == ["Wanted: bathtub"]
}

test "par's shots don't find it" {
  set_time_limit(120s)
  tab = open_daily_lacking(["buttermilk"])
  waste_shots(tab, 8)
  tab.click("Show par")
  expect becomes_true(10s, () => tab.has_text(css(".news"), "made buttermilk"))
  expect wanted_line(tab) == ["Wanted: buttermilk"]
  tab.click("Stop")
  expect wanted_line(tab) == ["Wanted: buttermilk"]
}

test "a first game doesn't want what was made on the daily table that came before it" {
  set_time_limit(120s)
  tab = open_afresh("/?daily=2027-03-01", book: all_but(["buttermilk"]))
  play(tab, "milk", 47, 96)
  expect wanted_line(tab) == ["Found: buttermilk"]
  tab.click("Back to game")
  expect tab.is_visible("Round 1 of 4") and wanted_line(tab).is_empty()

  // Once it has been shown it waits, like any other, even if it can't be saved.
  tab.set_storage_full(true)
  waste_shots(tab, 1)
  played = view_of(tab)
  tab.click("Daily")
  tab.click("Back to game")
  expect view_of(tab) == played
}

test "in a browser that won't save, the next round doesn't want what was just found" {
  set_time_limit(120s)
  tab = start_lacking("sunflower")
  expect wanted_line(tab) == ["Wanted: sunflower"]

  // The search reads each new game from its save, so the storage fills only once that's over.
  in_some_game(
    tab,
    () => line_up_where(tab, (board, _) => worth_of(board, "sunflower") is not none),
  )
  tab.set_storage_full(true)
  tab.click("Slide")
  wait(5s)
  expect wanted_line(tab) == ["Found: sunflower"] and counts_in_book(tab).size == 494
  waste_shots(tab, 11)
  tab.click("Next round")
  expect wanted_line(tab).is_empty()
}

test "How to play explains it" {
  tab = open_game()
  tab.click("How to play")
  expect tab.has_text(css("dialog"), "names a compound that your word book lacks")
  expect tab.has_text(css("dialog"), "the faster word leads")
}
