import ./samples { march }

fn ledger_of(on_time: [Int], late: [Int]) -> Ledger {
  var ledger = Ledger()
  for day in on_time {
    _ = ledger.record(march(day), Outcome { score: -5, is_on_time: true })
  }

  for day in late {
    _ = ledger.record(march(day), Outcome { score: 12, is_on_time: false })
  }

  ledger
}

test "a streak ends today or yesterday, and a gap or a late result breaks it" {
  expect ledger_of([], []).streak(march(1)) == 0
  expect [3, 4, 5].map(today => ledger_of([2, 3, 1], []).streak(march(today))) == [3, 3, 0]
  expect ledger_of([1, 2, 3], [4]).streak(march(5)) == 0
  expect ledger_of([1, 2, 3, 5], [4]).streak(march(5)) == 1
  expect ledger_of([1, 2, 4, 5], []).streak(march(5)) == 2

  // Playing late can't make a result count, and a clock that's put back doesn't count later days.
  expect ledger_of([1, 2], [2]).streak(march(2)) == 2
  expect ledger_of([1, 2, 3, 4], []).streak(march(2)) == 2
}

test "a streak runs on through months and years" {
  expect ledger_of(List.filled_by(800, day => day), []).streak(march(800)) == 800
}
