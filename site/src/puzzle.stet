// A date's table and its par, which depend on nothing but the date.
import random
import time { Date }
import ./daily_deal
import ./par { Par }
import ./round { Round }
import ./shot { Shot }

const first_date = Date { year: 2027, month: 1, day: 1 }

pub type Puzzle {
  pub readonly date: Date,
  pub readonly opening: Round,
  pub readonly par: Par,
  pub readonly par_shots: List<Shot>,
}
  claim @opening.hands.size == 1 and @opening.idle_seats == 1 and @opening.stage == :aiming

pub fn Puzzle.new(date: Date) -> Puzzle {
  var rng = random.new(date.day_number())
  loop {
    opening = daily_deal.deal(edit rng)
    (par_shots, points) = par.find(opening, edit rng) else continue
    return Puzzle { date, opening, par: points, par_shots }
  }
}

// The date that an address asks for, if it has a table yet.
pub fn date_for(asked: Str, today: Date) -> Date? {
  claim if result is some(date) { date == today or (date.year >= 2027 and date < today) }

  date = try Date.parse(asked)
  if date == today or first_date <= date < today { date } else { none }
}
