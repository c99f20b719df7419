// The daily tables' results, and the streak.
import json { Json }
import time { Date }

// A date's result. It's on time if its first shot was played on its table's date.
pub data Outcome { score: Int, is_on_time: Bool }
pub Outcome is Json { is_saved = true }

pub type Ledger { pub readonly results: Map<Date, Outcome> }

pub fn Ledger.new() -> Ledger { Ledger { results: Map() } }

// Returns whether this became the date's result, which only its first does.
pub fn Ledger.record(edit self, date: Date, outcome: Outcome) -> Bool {
  claim result == not (old @results).has(date)
  claim if result { @results.get(date) == outcome } else { identical(self, old self) }
  claim every other: Date {
    if other != date { @results.get(other) == (old @results).get(other) }
  }

  // No result is ever changed or lost.
  claim every earlier, kept in old @results { @results.get(earlier) == kept }

  if @results.has(date) { return false }
  @results[date] = outcome
  true
}

pub fn Ledger.streak(self, today: Date) -> Int {
  var days = Set<Int>()
  for date, outcome in @results {
    if outcome.is_on_time { days.add(date.day_number()) }
  }

  days_running(days, today.day_number())
}

// Today may not have been played yet, so a run that ends yesterday still stands.
fn days_running(days: Set<Int>, today: Int) -> Int {
  spec end = if days.has(today) { today } else { today - 1 }
  claim result >= 0 and not days.has(end - result)
  claim every back in 0..result { days.has(end - back) }

  last = if days.has(today) { today } else { today - 1 }
  var count = 0
  while days.has(last - count) { count += 1 }
  count
}
