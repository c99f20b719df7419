// When a compound that the word book lacks is dealt in, and who gets its halves.
import random
import test_tabs { BrowserTab, becomes_true, css }
import ./helpers {
  all_but, colors, hand_of, hands, on_table, open_afresh, open_daily, open_daily_lacking, people,
  saved_game, shooter, start_game, view_of, wanted_line, waste_shots,
}
import ./lexicon { Compound }
import ./players { Player }
import ./round { Round }

with test_tabs

// The book has counted everything but one compound.
pub fn start_lacking(lacked: Str, lineup: List<Player> = people(["Red", "Blue"])) -> BrowserTab {
  tab = open_afresh("/?seed=7", lineup: lineup, book: all_but([lacked]))
  start_game(tab)
  tab
}

pub fn expect_usual_shape(tab: BrowserTab, players: Int) {
  expect Set.of(words_in_play(tab)).size == 16 and on_table(tab).size == 4
  expect hands(tab).map(hand => hand.size) == List.filled(players, 12 / players)
}

// Starts new games until the steps can be played in one.
pub fn in_some_game(tab: BrowserTab, steps: fn() -> Bool) {
  for _ in 0..30 {
    if steps() { return }
    start_game(tab)
  }

  panic("no deal allowed those steps")
}

fn words_in_play(tab: BrowserTab) -> List<Text> {
  on_table(tab) + hands(tab).flat_map(hand => hand)
}

pub fn expect_one_wanted(tab: BrowserTab) {
  entry = lexicon.compounds.first_where(it => wanted_line(tab) == ["Wanted: {it.spelling()}"])
    else panic("no entry is wanted")
  expect words_in_play(tab).has(entry.head) and words_in_play(tab).has(entry.tail)
}

test "the last compound that the book lacks is dealt in to every round, through reloads too" {
  set_time_limit(120s)
  players = each(2, 3, 4)
  tab = start_lacking("sunflower", lineup: people(["Red", "Blue", "Green", "Purple"][..players]))
  for _ in 0..3 {
    expect wanted_line(tab) == ["Wanted: sunflower"]
    expect_one_wanted(tab)
    expect_usual_shape(tab, players)
    waste_shots(tab, 12)
    tab.reload()
    tab.click(css(".results .primary"))
  }

  expect wanted_line(tab) == ["Wanted: sunflower"]
}

// Whether the usual deal of the saved game's round lacks this entry.
fn was_dealt_in(tab: BrowserTab, entry: Compound) -> Bool {
  saved = saved_game(tab)
  var rng = random.stream(saved.contest.seed, saved.contest.round_number() - 1)
  not entry.is_among(Round(edit rng, saved.lineup.size, 0).words())
}

test "houseboat is dealt in with boat on the table, and house in the hand that shoots first" {
  set_time_limit(120s)
  houseboat = Compound { head: "house", tail: "boat" }
  tab = start_lacking("houseboat")
  var rounds_seen = [0, 0]
  for _ in 0..6 {
    for seat in 0..2 {
      if was_dealt_in(tab, houseboat) {
        expect on_table(tab).has("boat") and hands(tab)[seat].has("house")
        expect wanted_line(tab) == ["Wanted: houseboat"]
        rounds_seen[seat] += 1
      }

      if seat == 0 {
        waste_shots(tab, 12)
        tab.click("Next round")
      }
    }

    start_game(tab)
  }

  expect rounds_seen.all(count => count > 0)
}

test "the first person holds the half that's dealt in, and not a computer that shoots sooner" {
  tab = start_lacking("sunflower", lineup: colors([:easy, :easy, :person, :person]))
  in_some_game(tab, () => was_dealt_in(tab, Compound { head: "sun", tail: "flower" }))
  expect on_table(tab).has("flower") and hands(tab)[2].has("sun")
  expect_usual_shape(tab, 4)
}

test "the half goes to each round's first person, even if the computer opens that round" {
  set_time_limit(120s)
  tab = start_lacking("sunflower", lineup: colors([:person, :easy, :person]))
  var rounds_seen = [false, false, false]
  in_some_game(tab, () => {
    for round, (opener, holder) in [("Red", 0), ("Blue", 2), ("Green", 2)] {
      if round > 0 { finish_round(tab) }
      expect shooter(tab) == [opener] and wanted_line(tab) == ["Wanted: sunflower"]
      if was_dealt_in(tab, Compound { head: "sun", tail: "flower" }) {
        expect on_table(tab).has("flower") and hands(tab)[holder].has("sun")
        rounds_seen[round] = true
      }
    }

    not rounds_seen.has(false)
  })
}

// Wastes the people's shots, waits for the computer's, and starts the next round.
fn finish_round(tab: BrowserTab) {
  loop {
    expect becomes_true(30s, () => tab.is_enabled("Slide") or tab.is_visible("Next round"))
    if tab.is_visible("Next round") { break }
    waste_shots(tab, 1)
  }

  tab.click("Next round")
}

test "it's dealt in to a game that starts for want of a save" {
  tab = open_afresh("/", book: all_but(["sunflower"]))
  expect wanted_line(tab) == ["Wanted: sunflower"]
}

// These are seed 7's first two rounds, as they were dealt before compounds were wanted.
const sevens_words = [
  "road foot rest up water time back boat house work room side bed out pack man",
  "sea road side black house water lady moon weed way board out work bed bird walk",
]

pub fn expect_sevens_round(tab: BrowserTab, number: Int) {
  expect words_in_play(tab).sorted().join(" ")
    == sevens_words[number - 1].words().list().sorted().join(" ")
}

test "a seed in the address deals the same whatever the book lacks, even once the seed has gone" {
  tab = open_afresh("/?seed=7", book: all_but(["sunflower"]))
  expect_sevens_round(tab, 1)
  expect wanted_line(tab).is_empty()
  waste_shots(tab, 12)
  tab.visit("/")
  tab.click("Next round")
  expect_sevens_round(tab, 2)
  expect wanted_line(tab).is_empty()
}

test "nothing is dealt in to a daily table" {
  set_time_limit(120s)
  (collector, newcomer) = (open_daily_lacking(["sunflower"]), open_daily(browser: "other"))
  expect wanted_line(collector).is_empty() and wanted_line(newcomer) == ["Wanted: underarm"]
  expect view_of(collector) == view_of(newcomer).filter(part => part != "Wanted: underarm")
  expect hand_of(collector) == hand_of(newcomer)
}
