import json
import test_tabs { BrowserTab, css, open_blank_tab, wait }
import ./checkpoint { Checkpoint }
import ./lexicon
import ./players { Control, Player, seat_colors }

// Most page tests play on this table, which is saved as the first round of seed 7 so that it
// doesn't change with the word list. It has sand at (677, 60), horse at (479, 180), bird at
// (803, 300) and house at (603, 420).
const usual_board = """
  \{"couplings": \{"bonds": [], "words": [
    "sand", "horse", "snow", "work", "wood", "sea", "back", "black",
    "box", "shoe", "bird", "house", "worm", "port", "ground", "out"]},
  "discs": [
    \{"position": \{"x": 676.685083427626, "y": 60}, "radius": 39},
    \{"position": \{"x": 478.5713216275822, "y": 180}, "radius": 42},
    null, null, null, null, null, null, null, null,
    \{"position": \{"x": 802.5678143190025, "y": 300}, "radius": 39},
    \{"position": \{"x": 603.3726603224616, "y": 420}, "radius": 42},
    null, null, null, null]}
  """

// Red holds black, box, ground, sea, snow and wood. Blue holds back, out, port, shoe, work and
// worm.
const hands_of_two = "[[7, 8, 14, 5, 2, 4], [6, 15, 13, 9, 3, 12]]"

// Red holds box, ground and wood, Blue back, shoe and worm, Green black, sea and snow, and Purple
// out, port and work.
const hands_of_four = "[[8, 14, 4], [6, 9, 12], [7, 5, 2], [15, 13, 3]]"

pub fn people(names: [Str]) -> List<Player> { names.map(name => Player { name }) }

// Each player is named for their seat's color.
pub fn colors(controls: [Control]) -> List<Player> {
  List.filled_by(controls.size, seat => Player { name: seat_colors[seat], control: controls[seat] })
}

// Starts two or four players at the usual table.
pub fn seat(tab: BrowserTab, lineup: List<Player>) {
  hands = if lineup.size == 2 { hands_of_two } else { hands_of_four }
  round = "\{\"board\": {usual_board}, \"hands\": {hands}, \"shooter\": 0}"
  contest = "\{\"seed\": 7, \"player_count\": {lineup.size}, \"round\": {round}}"
  tab.store(:local, "game", "\{\"lineup\": {json.encode(lineup)}, \"contest\": {contest}}")
  tab.store(:local, "lineup", json.encode(lineup))
  tab.visit("/?seed=7")
}

pub fn open_game(browser: Str = "tab") -> BrowserTab {
  tab = open_blank_tab(browser: browser)

  // Sound would move a test to Chromium, which is much slower.
  tab.store(:local, "sound", "false")
  seat(tab, people(["Red", "Blue"]))
  tab.set_frame_rate(10)
  tab
}

pub fn open_game_of_four() -> BrowserTab {
  tab = open_game()
  seat(tab, people(["Red", "Blue", "Green", "Purple"]))
  tab
}

// Opens an address with no game saved, so the players get what's really dealt. The word book is
// left as it is, unless one is given.
pub fn open_afresh(
  address: Str,
  lineup: List<Player> = people(["Red", "Blue"]),
  book: Map<Text, Int>? = none,
  browser: Str = "tab",
) -> BrowserTab {
  tab = open_game(browser: browser)
  if book is some(counts) { set_book(tab, counts) }
  tab.store(:local, "lineup", json.encode(lineup))
  tab.store(:local, "game", none)
  tab.visit(address)
  tab
}

pub fn open_seed(seed: Int, browser: Str = "tab") -> BrowserTab {
  open_afresh("/?seed={seed}", browser: browser)
}

pub fn saved_game(tab: BrowserTab) -> Checkpoint {
  checkpoint.from_text(tab.stored(:local, "game") else "") else panic("there's no save")
}

pub fn line_up(tab: BrowserTab, word: Str, lane: Int, power: Int, angle: Int = 0) {
  tab.click(css(".hand button", text: word))
  tab.type("Position", "{lane}")
  tab.type("Aim", "{angle}")
  tab.type("Power", "{power}")
}

pub fn play(tab: BrowserTab, word: Str, lane: Int, power: Int) {
  line_up(tab, word, lane, power)
  tab.click("Slide")
  wait(4s)
}

// The sea reaches the horse at a speed of 1045, and the pair leaves at 443. That carries the clasp
// 245 on, to 682, which is in the zone that's worth 2.
pub fn make_seahorse(tab: BrowserTab) { play(tab, "sea", 35, 80) }

pub fn shooter(tab: BrowserTab) -> List<Text> { tab.texts(css(".player[aria-current=true] h2")) }

pub fn compounds_of(tab: BrowserTab, seat: Int) -> List<Text> {
  tab.texts(css(".player.seat-{seat} li"))
}

// Where something is drawn, in the table's own units. Its transform begins "translate(X Y)".
pub fn place_of(tab: BrowserTab, selector: Str) -> (F64, F64) {
  transform = tab.attribute(css(selector), "transform") else panic("there's no transform")
  (inside, _) = (transform.strip_prefix("translate(") else "").cut(')')
  numbers = inside.words().list().filter_map(number => number.to_float())
  (numbers[0], numbers[1])
}

// Plays shots that are too weak to cross the red line, and so leave the table as it is.
pub fn waste_shots(tab: BrowserTab, count: Int) {
  for _ in 0..count {
    tab.type("Power", "1")
    tab.click("Slide")
    wait(1s)
  }
}

// The round, the cards, the news, the results, and each puck with its place, unless it's fading.
pub fn view_of(tab: BrowserTab) -> List<Text> {
  places = tab.texts(css("#table .puck:not(.lost *)")).map(word => {
    (x, y) = place_of(tab, "[data-word={word}]")
    "{word} {x} {y}"
  })

  tab.texts(css(".round, .wanted, .player, .news, .results")) + shooter(tab) + places
}

pub fn counts_in_book(tab: BrowserTab) -> Map<Text, Int> {
  saved = tab.stored(:local, "word_book") else return Map()
  json.parse(saved).at("times_made").decode<Map<Text, Int>>()
}

// A word book that has counted everything but these.
pub fn all_but(lacked: [Str]) -> Map<Text, Int> {
  spellings = lexicon.compounds.map(entry => entry.spelling())
  Map.of(spellings.filter(spelling => not lacked.has(spelling)), spelling => (spelling, 1))
}

pub fn set_book(tab: BrowserTab, counts: Map<Text, Int>) {
  tab.store(:local, "word_book", "\{\"times_made\": {json.encode(counts)}}")
}

pub fn start_game(tab: BrowserTab) {
  tab.click("New game")
  tab.click("Start")
}

pub fn wanted_line(tab: BrowserTab) -> List<Text> { tab.texts(css(".wanted")) }

pub fn hand_of(tab: BrowserTab) -> List<Text> { tab.texts(css(".hand button")) }

// The words on each player's card.
pub fn hands(tab: BrowserTab) -> List<List<Text>> {
  tab.texts(css(".held")).map(held => held.split_text(" · ").list().map(word => Text(word)))
}

pub fn pucks_held(tab: BrowserTab) -> Int { hands(tab).sum(hand => hand.size) }

pub fn on_table(tab: BrowserTab) -> List<Text> { tab.texts(css("#table .puck:not(.ready *)")) }

// A test's clock starts on 2027-03-01, just after 09:00 UTC. That day's table has a par of 20, and
// Webster has underdog for 3 and buttercup for 2.
pub fn open_daily(browser: Str = "tab") -> BrowserTab {
  tab = open_game(browser: browser)
  tab.click("Daily")
  tab
}

// March 1's table, with a word book that has counted everything but these.
pub fn open_daily_lacking(lacked: [Str]) -> BrowserTab {
  tab = open_game()
  set_book(tab, all_but(lacked))
  tab.click("Daily")
  tab
}

// These are March 1's par shots, as a word, a position, an aim and a power.
pub const march_first_par = [
  ("milk", 47, 0, 96), ("tub", 16, -37, 85), ("arm", 32, 46, 87), ("boat", 15, 326, 95),
  ("camp", 95, -225, 100), ("egg", 22, 181, 46), ("gold", 34, 256, 89), ("watch", 32, 243, 96),
]

pub fn play_all(tab: BrowserTab, shots: [(Str, Int, Int, Int)]) {
  for (word, lane, angle, power) in shots {
    line_up(tab, word, lane, power, angle: angle)
    tab.click("Slide")
    wait(5s)
  }
}

// A finished attempt's score, par, result and streak.
pub fn figures(tab: BrowserTab) -> List<Text> { tab.texts(css(".results dd")) }
