// The daily table that's open, if one is, and what the browser keeps of each date.
import json
import locale
import time { Date }
import ./attempt { Attempt }
import ./board { Event }
import ./players { Lineup, Player }
import ./puzzle { Puzzle }
import ./shot { Shot }

// Each date has keys of its own, so that nothing that happens to one can harm another.
fn attempt_key(date: Date) -> Text { "daily/attempt/{date}" }

pub data Sitting { puzzle: Puzzle, attempt: Attempt }

// An attempt is read only as its table opens, so that another tab's doesn't disturb it.
pub var sitting: Sitting? = none
pub var was_date_refused = false
pub var is_unsaved = false

// What the browser wouldn't save lasts here until a reload.
var unsaved_attempts = Map<Date, Attempt>()

pub live is_open = @sitting is not none
pub live latest = @sitting?.attempt
pub live lineup: Lineup = [Player { name: "You" }, Player { name: "Webster", control: :easy }]

pub fn today() -> Date {
  locale.local_date(Clock.now()) else panic("the device doesn't know its own time zone")
}

pub fn open(date: Date, is_in_place_of_another: Bool) {
  puzzle = Puzzle(date)
  attempt = @unsaved_attempts.get(date) else (saved_attempt(puzzle) else Attempt(puzzle))
  @sitting = Sitting { puzzle, attempt }
  @was_date_refused = is_in_place_of_another
}

pub fn close() {
  @sitting = none
  @was_date_refused = false
}

fn saved_attempt(puzzle: Puzzle) -> Attempt? {
  attempt.from_text(try Storage.get(:local, attempt_key(puzzle.date)), puzzle)
}

pub fn play_shot(shot: Shot) -> List<Event> {
  var Sitting { puzzle, attempt } = @sitting else panic("no daily table is open")
  events = attempt.play(shot, @lineup.map(player => player.name), today() == puzzle.date)
  keep(Sitting { puzzle, attempt })
  events
}

fn keep(next: Sitting) {
  @sitting = next
  @was_date_refused = false
  date = next.puzzle.date
  @is_unsaved = not Storage.set(:local, attempt_key(date), json.encode(next.attempt))
  if @is_unsaved {
    // A reload that found the older save would undo the shots since then.
    _ = Storage.set(:local, attempt_key(date), none)
    @unsaved_attempts[date] = next.attempt
  } else {
    _ = @unsaved_attempts.swap_remove(date)
  }
}
