// A try at a daily table, between shots. It's saved whole, as a game's checkpoint is.
import json { Json }
import time { Date }
import ./board { Event }
import ./daily_rules { you }
import ./ledger { Ledger, Outcome }
import ./players { Player }
import ./puzzle { Puzzle }
import ./round { Round }
import ./shot { Shot }
import ./turn
import ./wanted { Counts, Wanted, choose, is_formed, is_well_chosen }

pub type Attempt {
  pub readonly round: Round,
  pub readonly last_shot: Text = "",
  pub readonly wanted: Wanted? = none,
  is_on_time: Bool = false,
  was_first: Bool = false,  // Whether its date had no result when it finished.
}
  claim @round.hands.size == 1 and @round.idle_seats == 1
  // No shot is ever saved half played.
  claim @round.stage != :sliding
  // allow(slow-guard): a round has 16 pucks
  claim if @wanted is some(wanted) { wanted.entry().is_among(@round.words()) }

pub Attempt is Json { is_saved = true }

pub fn Attempt.new(puzzle: Puzzle, counts: Counts) -> Attempt {
  // A date's table is everyone's, so nothing is dealt in.
  claim identical(result.round, puzzle.opening)
  claim is_well_chosen(result.wanted, result.round.words(), counts)

  Attempt { round: puzzle.opening, wanted: choose(puzzle.opening.board.couplings, counts) }
}

// Plays a shot to its end, all at once.
pub fn Attempt.play(edit self, shot: Shot, lineup: [Player], is_tables_day: Bool) -> List<Event> {
  require @round.stage == :aiming, @round.hand().has(shot.puck)
  claim @round.hands == [(old @round.hand()).filter(puck => puck != shot.puck)]

  // The first shot alone decides whether it counts toward a streak.
  claim @is_on_time == if (old @round.hand()).size == 8 { is_tables_day } else { old @is_on_time }

  // The same compound is wanted, and only a person's shot can find it.
  claim @wanted?.entry() == old @wanted?.entry()
  claim if old @wanted is some(sought) {
    @wanted?.is_found
      == (sought.is_found
        or (lineup[you].control == :person
          and is_formed(sought.entry(), old @round.words(), result)))
  }

  if @round.hand().size == daily_rules.shot_count { @is_on_time = is_tables_day }
  played = turn.play(edit @round, shot)
  played.record(lineup, edit @last_shot, edit @wanted)
  played.events
}

fn Attempt.outcome(self) -> Outcome {
  Outcome { score: daily_rules.score(@round), is_on_time: @is_on_time }
}

// Makes a finished attempt its date's result, unless there's one already.
pub fn Attempt.hand_in(edit self, date: Date, edit ledger: Ledger) {
  require @round.stage == :over
  claim ledger.results.get(date) == ((old ledger).results.get(date) else (old self).outcome())
  claim every earlier, kept in (old ledger).results { ledger.results.get(earlier) == kept }

  @was_first = ledger.record(date, @outcome())
}

// One that seemed to be first may not have been, if its result couldn't be saved and another tab's
// could.
pub fn Attempt.is_practice(self, dates_result: Outcome?) -> Bool {
  dates_result is some(outcome) and not (@was_first and outcome == @outcome())
}

pub fn from_text(text: Str, puzzle: Puzzle) -> Attempt? {
  attempt = try json.try_decode<Attempt>(text)
  (round, opening) = (attempt.round, puzzle.opening)
  is_this_table = round.board.couplings.words == opening.board.couplings.words
    and round.hand().all(puck => opening.hand().has(puck))
  if is_this_table and round.board.is_believable() { attempt } else { none }
}
