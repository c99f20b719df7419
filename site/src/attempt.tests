import random
import ./players { usual_lineup }
import ./samples { march }

fn waste_shot(edit attempt: Attempt, is_tables_day: Bool = true) {
  _ = attempt.play(Shot { puck: attempt.round.hand()[0], power: 1 }, usual_lineup, is_tables_day)
}

test "an attempt that's read back after every shot is as it was" {
  puzzle = Puzzle(march(each(1..=10)))
  var rng = random.new(puzzle.date.day)
  for _ in 0..10 {
    var attempt = Attempt(puzzle, Map())
    while attempt.round.stage == :aiming {
      (lane, angle, power) = (rng.between(0, 100), rng.between(-150, 150), rng.between(15, 100))
      _ = attempt.play(
        Shot { puck: attempt.round.hand()[0], lane, angle, power },
        usual_lineup,
        true,
      )
      expect from_text(json.encode(attempt), puzzle) == attempt
    }
  }
}

test "the first attempt to finish is the result, and one that ties with it is still practice" {
  (puzzle, is_on_time) = (Puzzle(march(1)), each(true, false))
  var first = Attempt(puzzle, Map()), ledger = Ledger()
  for turn in 0..8 {
    waste_shot(edit first, is_tables_day: is_on_time == (turn == 0))
  }

  var second = copy first
  expect not first.is_practice(none)
  first.hand_in(march(1), edit ledger)
  second.hand_in(march(1), edit ledger)
  outcome = ledger.results.get(march(1))
  expect outcome == Outcome { score: -5, is_on_time }
  expect not first.is_practice(outcome) and second.is_practice(outcome)
  expect Attempt(puzzle, Map()).is_practice(outcome)
  expect first.is_practice(Outcome { score: 3, is_on_time })
}

test "an attempt that breaks a rule, or is another table's, isn't read" {
  puzzle = Puzzle(march(1))
  saved = json.encode(Attempt(puzzle, Map()))
  expect from_text(saved, puzzle) is not none and from_text(saved, Puzzle(march(2))) is none
  for (good, bad) in [
    (`"owner":1`, `"owner":2`), (`"idle_seats":1`, `"idle_seats":0`), (`"aiming"`, `"sliding"`),
    (`"aiming"`, `"over"`), (`"radius":36`, `"radius":3`), ("[[8,13,", "[[8,8,"),
    ("[[8,13,", "[[8],[13,"), (`"tail":"arm"`, `"tail":"way"`),
  ] {
    expect saved.contains(good) and from_text(saved.replace(good, bad), puzzle) is none
  }
}
