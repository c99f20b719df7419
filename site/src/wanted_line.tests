// The line that names a round's wanted compound.
import random
import test_tabs { BrowserTab, becomes_true, css, wait }
import ./board { Board, Event }
import ./helpers {
  all_but, colors, compounds_of, counts_in_book, hand_of, hands, line_up, on_table, open_afresh,
  open_daily, open_game, open_seed, people, play, saved_game, set_book, start_game, view_of,
  wanted_line, waste_shots,
}
import ./lexicon { Compound }
import ./players { Player }
import ./round { Round }
import ./shot { Shot }

with test_tabs

fn words_in_play(tab: BrowserTab) -> List<Text> {
  on_table(tab) + hands(tab).flat_map(hand => hand)
}

fn expect_one_wanted(tab: BrowserTab) {
  entry = lexicon.compounds.first_where(it => wanted_line(tab) == ["Wanted: {it.spelling()}"])
    else panic("no entry is wanted")
  expect words_in_play(tab).has(entry.head) and words_in_play(tab).has(entry.tail)
}

test "a round wants one of its compounds, through a shot, Hints, a reload and the book's changes" {
  tab = open_game()
  start_game(tab)
  expect_one_wanted(tab)
  line = wanted_line(tab)
  waste_shots(tab, 1)
  tab.click("Hints")
  expect tab.is_visible(css(".wanted")) and wanted_line(tab) == line
  tab.reload()
  expect tab.is_visible(css(".wanted")) and wanted_line(tab) == line

  set_book(tab, all_but([]))
  expect wanted_line(tab) == line
  tab.reload()
  expect wanted_line(tab) == line
}

// In seed 7, Red holds rest, and room lies at position 65.
test "a reload while the finding shot slides shows it found, and another tab's round still wants it" {
  tab = open_game()
  set_book(tab, all_but(["restroom"]))
  (finder, other) = (open_seed(7), open_seed(7))
  line_up(finder, "rest", 65, 60)
  finder.click("Slide")
  wait(200ms)
  expect wanted_line(finder) == ["Wanted: restroom"]
  finder.reload()
  expect wanted_line(finder) == ["Found: restroom"] and counts_in_book(finder).get("restroom") == 1
  expect wanted_line(other) == ["Wanted: restroom"]
}

// The page wrote this three shots into seed 7, before compounds were wanted. It's been rounded.
const old_save = """
  \{"lineup": [\{"name": "Red", "control": "person"}, \{"name": "Blue", "control": "person"}],
  "contest": \{"seed": 7, "player_count": 2, "round": \{"board": \{"couplings": \{"words": [
    "road", "foot", "rest", "up", "water", "time", "back", "boat",
    "house", "work", "room", "side", "bed", "out", "pack", "man"],
  "bonds": [\{"head": 2, "tail": 10, "owner": 0}]}, "discs": [
    \{"position": \{"x": 1044.15, "y": 56.98}, "velocity": \{"x": 0, "y": -0.0}, "radius": 39},
    \{"position": \{"x": 1057.74, "y": 168.72}, "velocity": \{"x": 0, "y": -0.0}, "radius": 39},
    \{"position": \{"x": 844.57, "y": 296.13}, "velocity": \{"x": 0, "y": 0}, "radius": 39},
    null, null, null, null,
    \{"position": \{"x": 419.06, "y": 183.49}, "velocity": \{"x": 0, "y": 0}, "radius": 39},
    null, null,
    \{"position": \{"x": 922.32, "y": 302.37}, "velocity": \{"x": 0, "y": 0}, "radius": 39},
    \{"position": \{"x": 603.37, "y": 420}, "velocity": \{"x": 0, "y": 0}, "radius": 39},
    null, null, null,
    \{"position": \{"x": 606.67, "y": 60.97}, "velocity": \{"x": 0, "y": 0}, "radius": 36}]},
  "hands": [[8, 14, 5, 4], [6, 12, 13, 3, 9]], "shooter": 1, "stage": "aiming", "idle_seats": 0},
  "earlier_scores": []}, "last_shot": "Red made restroom for 3."}
  """

fn open_old_save() -> BrowserTab {
  tab = open_game()
  tab.store(:local, "game", old_save)
  tab.visit("/")
  tab
}

test "an old save loads as it was, and its next round wants a compound" {
  tab = open_old_save()
  expect view_of(tab) == [
    "Round 1 of 4",
    "Red 0 +3 restroom 3 house · pack · time · water",
    "Blue 0 back · bed · out · up · work",
    "Red made restroom for 3. Over to Blue.",
    "Blue",
    "road 1044.2 57",
    "foot 1057.7 168.7",
    "boat 419.1 183.5",
    "side 603.4 420",
    "man 606.7 61",
    "rest 844.6 296.1",
    "room 922.3 302.4",
    "back 170 240",
  ]
  waste_shots(tab, 9)
  tab.click("Next round")
  expect_one_wanted(tab)
}

// The book has counted everything but one compound.
fn start_lacking(lacked: Str, lineup: List<Player> = people(["Red", "Blue"])) -> BrowserTab {
  tab = open_afresh("/?seed=7", lineup: lineup, book: all_but([lacked]))
  start_game(tab)
  tab
}

fn expect_usual_shape(tab: BrowserTab, players: Int) {
  expect Set.of(words_in_play(tab)).size == 16 and on_table(tab).size == 4
  expect hands(tab).map(hand => hand.size) == List.filled(players, 12 / players)
}

test "the last compound that the book lacks is dealt in to every round, through reloads too" {
  set_time_limit(120s)
  players = each(2, 3, 4)
  tab = start_lacking("sunflower", lineup: people(["Red", "Blue", "Green", "Purple"][..players]))
  for _ in 0..3 {
    expect wanted_line(tab) == ["Wanted: sunflower"]
    expect_one_wanted(tab)
    expect_usual_shape(tab, players)
    waste_shots(tab, 12)
    tab.reload()
    tab.click(css(".results .primary"))
  }

  expect wanted_line(tab) == ["Wanted: sunflower"]
}

// Whether the usual deal of the saved game's round lacks this entry.
fn was_dealt_in(tab: BrowserTab, entry: Compound) -> Bool {
  saved = saved_game(tab)
  var rng = random.stream(saved.contest.seed, saved.contest.round_number() - 1)
  not entry.is_among(Round(edit rng, saved.lineup.size, 0).words())
}

test "houseboat is dealt in with boat on the table, and house in the hand that shoots first" {
  set_time_limit(120s)
  houseboat = Compound { head: "house", tail: "boat" }
  tab = start_lacking("houseboat")
  var rounds_seen = [0, 0]
  for _ in 0..6 {
    for seat in 0..2 {
      if was_dealt_in(tab, houseboat) {
        expect on_table(tab).has("boat") and hands(tab)[seat].has("house")
        expect wanted_line(tab) == ["Wanted: houseboat"]
        rounds_seen[seat] += 1
      }

      if seat == 0 {
        waste_shots(tab, 12)
        tab.click("Next round")
      }
    }

    start_game(tab)
  }

  expect rounds_seen.all(count => count > 0)
}

test "the first person holds the half that's dealt in, and not a computer that shoots sooner" {
  tab = start_lacking("sunflower", lineup: colors([:easy, :easy, :person, :person]))
  in_some_game(tab, () => was_dealt_in(tab, Compound { head: "sun", tail: "flower" }))
  expect on_table(tab).has("flower") and hands(tab)[2].has("sun")
  expect_usual_shape(tab, 4)
}

test "it's dealt in to a game that starts for want of a save" {
  tab = open_afresh("/", book: all_but(["sunflower"]))
  expect wanted_line(tab) == ["Wanted: sunflower"]
}

// These are seed 7's first two rounds, as they were dealt before compounds were wanted.
const sevens_words = [
  "road foot rest up water time back boat house work room side bed out pack man",
  "sea road side black house water lady moon weed way board out work bed bird walk",
]

fn expect_sevens_round(tab: BrowserTab, number: Int) {
  expect words_in_play(tab).sorted().join(" ")
    == sevens_words[number - 1].words().list().sorted().join(" ")
}

test "a seed in the address deals the same whatever the book lacks, even once the seed has gone" {
  tab = open_afresh("/?seed=7", book: all_but(["sunflower"]))
  expect_sevens_round(tab, 1)
  expect wanted_line(tab).is_empty()
  waste_shots(tab, 12)
  tab.visit("/")
  tab.click("Next round")
  expect_sevens_round(tab, 2)
  expect wanted_line(tab).is_empty()
}

test "an old save may have had such a seed, and so deals what it would have dealt" {
  tab = open_old_save()
  set_book(tab, all_but(["sunflower"]))
  waste_shots(tab, 9)
  tab.click("Next round")
  expect_sevens_round(tab, 2)
}

// Tries straight shots on a copy of the saved game, and lets go the first that does what's asked.
fn let_go_where(tab: BrowserTab, is_right: fn(Board, [Event]) -> Bool) -> Bool {
  saved = saved_game(tab)
  for puck in saved.contest.round.hand() {
    for lane in 0..=100 by 2 {
      for power in 30..=100 by 5 {
        var round = copy saved.contest.round
        expect round.slide(Shot { puck, lane, power })
        events = round.settle()
        if not is_right(round.board, events) { continue }
        line_up(tab, round.board.word(puck), lane, power)
        tab.click("Slide")
        return true
      }
    }
  }

  false
}

fn worth_of(board: Board, spelling: Str) -> Int? {
  bond = try board.couplings.bonds.first_where(bond => board.couplings.spelling(bond) == spelling)
  board.points(bond)
}

fn has_coupled(board: Board, events: [Event], spelling: Str) -> Bool {
  events.any(event => event is :coupled(bond, _) and board.couplings.spelling(bond) == spelling)
}

fn has_split(board: Board, events: [Event], spelling: Str) -> Bool {
  events.any(event => event is :split(bond, _) and board.couplings.spelling(bond) == spelling)
}

// Starts new games until the steps can be played in one.
fn in_some_game(tab: BrowserTab, steps: fn() -> Bool) {
  for _ in 0..30 {
    if steps() { return }
    start_game(tab)
  }

  panic("no deal allowed those steps")
}

test "it's found once the shot stops, scores as usual, and stays found after it's split" {
  set_time_limit(120s)
  tab = start_lacking("sunflower")
  in_some_game(tab, () => let_go_where(tab, (board, _) => worth_of(board, "sunflower") == 2))
  expect becomes_true(2s, () => tab.count(css(".pair")) > 0)
  expect tab.is_disabled("Slide") and wanted_line(tab) == ["Wanted: sunflower"]
  wait(5s)
  expect wanted_line(tab) == ["Found: sunflower"] and compounds_of(tab, 0) == ["sunflower 2"]
  expect counts_in_book(tab).size == 495

  expect let_go_where(tab, (board, events) => {
    has_split(board, events, "sunflower") and worth_of(board, "sunflower") is none
  })

  wait(5s)
  expect wanted_line(tab) == ["Found: sunflower"] and compounds_of(tab, 0).is_empty()
  tab.reload()
  waste_shots(tab, 10)
  expect wanted_line(tab) == ["Found: sunflower"]

  tab.click("Next round")
  expect wanted_line(tab).is_empty()
  expect_usual_shape(tab, 2)
}

test "it's found even if it doesn't outlast the shot" {
  set_time_limit(120s)
  tab = start_lacking("sunflower")
  in_some_game(tab, () => let_go_where(tab, (board, events) => {
    has_coupled(board, events, "sunflower") and worth_of(board, "sunflower") is none
  }))

  wait(5s)
  expect wanted_line(tab) == ["Found: sunflower"]
}

// The computer seldom picks sunflower from a full hand, so here it has only sun, and Blue has tea.
const two_pucks_left = """
  \{"lineup": [\{"name": "Webster", "control": "fair"}, \{"name": "Blue"}],
  "wanted": \{"head": "sun", "tail": "flower"},
  "contest": \{"seed": 7, "player_count": 2, "round": \{"hands": [[0], [1]], "shooter": 0,
  "board": \{"couplings": \{"words": ["sun", "tea", "flower", "cup"], "bonds": []},
  "discs": [null, null, \{"position": \{"x": 400, "y": 240}, "radius": 45}, null]}}}}
  """

test "it's still wanted if the computer forms it, and found if a person's hit makes it rejoin" {
  set_time_limit(120s)
  tab = open_game()
  set_book(tab, all_but(["sunflower"]))
  tab.store(:local, "game", two_pucks_left)
  tab.visit("/")
  wait(10s)
  expect tab.texts(css(".name-tag.seat-0")) == ["sunflower"]
  expect wanted_line(tab) == ["Wanted: sunflower"] and counts_in_book(tab).size == 494
  expect let_go_where(tab, (board, events) => {
    has_coupled(board, events, "sunflower") and worth_of(board, "sunflower") is not none
  })

  wait(5s)
  expect tab.has_text(css(".news"), "Blue took sunflower from Webster")
  expect wanted_line(tab) == ["Found: sunflower"] and counts_in_book(tab).size == 495
}

// A deal seldom has these the wrong way round: Red holds boat, and house is on the table.
const boat_in_hand = """
  \{"lineup": [\{"name": "Red"}, \{"name": "Blue"}], "wanted": \{"head": "house", "tail": "boat"},
  "contest": \{"seed": 7, "player_count": 2, "round": \{"hands": [[0], [1]], "shooter": 0,
  "board": \{"couplings": \{"words": ["boat", "tea", "house", "cup"], "bonds": []},
  "discs": [null, null, \{"position": \{"x": 400, "y": 240}, "radius": 42}, null]}}}}
  """

test "boathouse isn't the houseboat that's wanted" {
  set_time_limit(120s)
  tab = open_game()
  set_book(tab, all_but(["houseboat"]))
  tab.store(:local, "game", boat_in_hand)
  tab.visit("/")
  expect let_go_where(tab, (board, events) => {
    worth_of(board, "boathouse") is not none and not has_coupled(board, events, "houseboat")
  })

  wait(5s)
  expect tab.has_text(css(".news"), "made boathouse") and wanted_line(tab) == ["Wanted: houseboat"]
}

fn open_daily_lacking(lacked: [Str]) -> BrowserTab {
  tab = open_game()
  set_book(tab, all_but(lacked))
  tab.click("Daily")
  tab
}

test "an attempt keeps its compound from the moment it opens, and Try again chooses afresh" {
  set_time_limit(120s)
  tab = open_daily_lacking(["buttermilk", "bathtub", "sunflower"])
  expect wanted_line(tab) == ["Wanted: buttermilk"]
  set_book(tab, all_but(["bathtub"]))
  tab.reload()
  expect wanted_line(tab) == ["Wanted: buttermilk"]

  line_up(tab, "milk", 47, 96)
  tab.click("Slide")
  expect becomes_true(2s, () => tab.has_text(css(".player.seat-0"), "buttermilk"))
  expect tab.is_disabled("Slide") and wanted_line(tab) == ["Wanted: buttermilk"]
  wait(5s)
  expect wanted_line(tab) == ["Found: buttermilk"] and compounds_of(tab, 0) == ["buttermilk 2"]
  tab.click("Back to game")
  expect wanted_line(tab).is_empty()
  tab.click("Daily")
  waste_shots(tab, 7)
  expect wanted_line(tab) == ["Found: buttermilk"]
  tab.click("Try again")
  expect wanted_line(tab) == ["Wanted: bathtub"]
}

test "nothing is dealt in to a daily table" {
  set_time_limit(120s)
  (collector, newcomer) = (open_daily_lacking(["sunflower"]), open_daily(browser: "other"))
  expect wanted_line(collector).is_empty() and wanted_line(newcomer) == ["Wanted: underarm"]
  expect view_of(collector) == view_of(newcomer).filter(part => part != "Wanted: underarm")
  expect hand_of(collector) == hand_of(newcomer)
}

test "par's shots don't find it" {
  set_time_limit(120s)
  tab = open_daily_lacking(["buttermilk"])
  waste_shots(tab, 8)
  tab.click("Show par")
  expect becomes_true(10s, () => tab.has_text(css(".news"), "made buttermilk"))
  expect wanted_line(tab) == ["Wanted: buttermilk"]
  tab.click("Stop")
  expect wanted_line(tab) == ["Wanted: buttermilk"]
}

test "an attempt that was saved before compounds were wanted goes on with none" {
  set_time_limit(120s)
  tab = open_daily()
  waste_shots(tab, 1)
  (key, field) =
    ("daily/attempt/2027-03-01", `"wanted":{"head":"under","tail":"arm","is_found":false},`)
  tab.store(:local, key, (tab.stored(:local, key) else "").replace(field, ""))
  tab.reload()
  expect hand_of(tab).size == 7 and wanted_line(tab).is_empty()
}

test "a first game doesn't want what was made on the daily table that came before it" {
  set_time_limit(120s)
  tab = open_afresh("/?daily=2027-03-01", book: all_but(["buttermilk"]))
  play(tab, "milk", 47, 96)
  expect wanted_line(tab) == ["Found: buttermilk"]
  tab.click("Back to game")
  expect tab.is_visible("Round 1 of 4") and wanted_line(tab).is_empty()

  // Once it has been shown it waits, like any other, even if it can't be saved.
  tab.set_storage_full(true)
  waste_shots(tab, 1)
  played = view_of(tab)
  tab.click("Daily")
  tab.click("Back to game")
  expect view_of(tab) == played
}

test "in a browser that won't save, the next round doesn't want what was just found" {
  set_time_limit(120s)
  tab = start_lacking("sunflower")
  expect wanted_line(tab) == ["Wanted: sunflower"]
  in_some_game(tab, () => {
    tab.set_storage_full(false)
    let_go_where(tab, (board, _) => {
      tab.set_storage_full(worth_of(board, "sunflower") is not none)
      worth_of(board, "sunflower") is not none
    })
  })

  wait(5s)
  expect wanted_line(tab) == ["Found: sunflower"] and counts_in_book(tab).size == 494
  waste_shots(tab, 11)
  tab.click("Next round")
  expect wanted_line(tab).is_empty()
}

test "How to play explains it" {
  tab = open_game()
  tab.click("How to play")
  expect tab.has_text(css("dialog"), "names a compound that your word book lacks")
  expect tab.has_text(css("dialog"), "the faster word leads")
}
