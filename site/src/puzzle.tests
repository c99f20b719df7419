import ./board { Event }
import ./daily_deal { expect_fit }

fn day(text: Str) -> Date { Date.parse(text) else panic("that isn't a date") }

// The shots are played a step at a time, as on the page, and the points are added up here.
fn expect_par_is_reached(puzzle: Puzzle) {
  var round = copy puzzle.opening, events = List<Event>()
  for shot in puzzle.par_shots {
    expect round.slide(shot)
    while round.stage == :sliding { round.step(edit events) }
  }

  scored = round.board.couplings.bonds.sum(bond => round.board.points(bond) * [1, -1][bond.owner])
  expect puzzle.par_shots.size == 8 and round.stage == :over
  expect scored == puzzle.par and 10 <= scored <= 20
}

test "in 2027, every table keeps the rules and its par shots score par, and no word is common" {
  set_time_limit(10m)
  var days_with = Map<Text, Int>(), deals = Set<List<Text>>()
  for date in day("2027-01-01").through(day("2027-12-31")) {
    puzzle = Puzzle(date)
    expect_fit(puzzle.opening)
    expect_par_is_reached(puzzle)
    words = puzzle.opening.board.couplings.words
    deals.add(words.sorted())
    for word in words { days_with.get_or_insert(word, 0) += 1 }
  }

  expect deals.size == 365 and days_with.all((_, days) => days <= 73)
}

test "a device whose clock is far off still gets a table" {
  puzzle = Puzzle(day(each("1969-12-31", "1970-01-01", "2028-02-29", "2100-03-01", "9999-12-31")))
  expect_fit(puzzle.opening)
  expect_par_is_reached(puzzle)
}

test "the dates from 2027-01-01 to today have tables, and nothing else does" {
  today = day("2027-03-01")
  for good in ["2027-01-01", "2027-02-28", "2027-03-01"] {
    expect date_for(good, today) == day(good)
  }

  for bad in ["2027-03-02", "2026-12-31", "2027-02-30", "soon", "", "2027-2-1", "2027-02-01 "] {
    expect date_for(bad, today) is none
  }

  expect date_for("2026-06-01", day("2026-06-01")) == day("2026-06-01")
}

// Friends compare results by date, so a change that fails this gives every date another table.
test "March 1's table is the one that it has always been" {
  puzzle = Puzzle(day("2027-03-01"))
  board = puzzle.opening.board
  expect board.couplings.bonds.map(bond => board.couplings.spelling(bond))
    == ["underdog", "buttercup"]
  expect puzzle.par == 20
  expect puzzle.par_shots.map(
    shot => "{board.word(shot.puck)} {shot.lane} {shot.angle} {shot.power}"
  )
    == [
      "milk 47 0 96", "tub 16 -37 85", "arm 32 46 87", "boat 15 326 95", "camp 95 -225 100",
      "egg 22 181 46", "gold 34 256 89", "watch 32 243 96",
    ]
}
