// The daily table that's open, if one is, and what the browser keeps of each date.
import json
import locale
import storage
import time { Date }
import ./attempt { Attempt }
import ./board { Event }
import ./ledger { Ledger, Outcome }
import ./players { Lineup, Player }
import ./puzzle { Puzzle }
import ./scene { Scene }
import ./shot { Shot }
import ./word_book

const result_prefix = "daily/result/"

// Each date has keys of its own, so that nothing that happens to one can harm another.
fn attempt_key(date: Date) -> Text { "daily/attempt/{date}" }
fn result_key(date: Date) -> Text { "{result_prefix}{date}" }

pub data Sitting { puzzle: Puzzle, attempt: Attempt }

// An attempt is read only as its table opens, so that another tab's doesn't disturb it.
pub var sitting: Sitting? = none
pub var is_par_listed = false
pub var ledger = Ledger()
pub var was_date_refused = false
pub var is_unsaved = false

// Par's shots are played on an attempt of their own, which is never saved or handed in.
var par_attempt: Attempt? = none

// What the browser wouldn't save lasts here until a reload.
var unsaved_attempts = Map<Date, Attempt>()

live other_tabs = storage.watch(result_prefix, on.outside_change: read_results())

pub live is_open = @sitting is not none
pub live is_showing_par = @par_attempt is not none
pub live scene = @sitting.map(current => scene_of(current.attempt))
pub live next_par_shot = next_of_par()

pub live result = if @sitting is some(current) {
  @ledger.results.get(current.puzzle.date)
} else {
  none
}

pub live is_practice = @sitting?.attempt.is_practice(@result) else false

// The computer plays par's shots, so nobody can aim meanwhile, and the word book leaves them out.
live lineup: Lineup = [
  if @is_showing_par { Player { name: "Par", control: :sharp } } else { Player { name: "You" } },
  Player { name: "Webster", control: :easy },
]

// Par's shots take the attempt's place on the table, but they find nothing that it wants.
fn scene_of(attempt: Attempt) -> Scene {
  playing = @par_attempt else attempt
  Scene {
    lineup: @lineup,
    round: playing.round,
    last_shot: playing.last_shot,
    wanted: attempt.wanted,
  }
}

pub fn today() -> Date {
  locale.local_date(Clock.now()) else panic("the device doesn't know its own time zone")
}

pub fn open(date: Date, is_in_place_of_another: Bool) {
  close()
  puzzle = Puzzle(date)

  // A failure to save drops the older save, so any that's there is the later of the two.
  attempt = saved_attempt(puzzle) else (@unsaved_attempts.get(date) else first_attempt(puzzle))
  @sitting = Sitting { puzzle, attempt }
  @was_date_refused = is_in_place_of_another
  read_results()
}

pub fn close() {
  @sitting = none
  @par_attempt = none
  @is_par_listed = false
  @was_date_refused = false
}

fn saved_attempt(puzzle: Puzzle) -> Attempt? {
  attempt.from_text(try Storage.get(:local, attempt_key(puzzle.date)), puzzle)
}

// It's saved before any shot, so that a reload wants the same compound. If it can't be, no shot is
// lost, so the notice waits for one.
fn first_attempt(puzzle: Puzzle) -> Attempt {
  attempt = Attempt(puzzle, word_book.counts)
  _ = Storage.set(:local, attempt_key(puzzle.date), json.encode(attempt))
  attempt
}

pub fn play_shot(shot: Shot) -> List<Event> {
  seated = copy @lineup
  if edit @par_attempt is some(pars) { return pars.play(shot, seated, false) }

  var Sitting { puzzle, attempt } = @sitting else panic("no daily table is open")
  events = attempt.play(shot, seated, today() == puzzle.date)
  if attempt.round.stage == :over {
    // This tab may not have heard yet that another has finished.
    read_results()
    attempt.hand_in(puzzle.date, edit @ledger)
  }

  keep(Sitting { puzzle, attempt })
  events
}

pub fn try_again() {
  puzzle = @sitting?.puzzle else panic("no daily table is open")
  stop_par()
  keep(Sitting { puzzle, attempt: Attempt(puzzle, word_book.counts) })
}

pub fn show_par() {
  @par_attempt = Attempt(@sitting?.puzzle else panic("no daily table is open"), word_book.counts)
  @is_par_listed = true
  @was_date_refused = false
}

pub fn stop_par() { @par_attempt = none }

fn next_of_par() -> Shot? {
  (shots, pars) = ((try @sitting).puzzle.par_shots, try @par_attempt)
  shots.get(shots.size - pars.round.hand().size)
}

fn keep(next: Sitting) {
  @sitting = next
  @was_date_refused = false
  date = next.puzzle.date

  // An attempt isn't saved without the results, or a reload could turn practice into a result.
  @is_unsaved =
    not (save_results() and Storage.set(:local, attempt_key(date), json.encode(next.attempt)))
  if @is_unsaved {
    // A reload that found the older save would undo the shots since then.
    _ = Storage.set(:local, attempt_key(date), none)
    @unsaved_attempts[date] = next.attempt
  } else {
    _ = @unsaved_attempts.swap_remove(date)
  }
}

// The saved results go in first, so they outrank any that this tab couldn't save.
fn read_results() {
  var merged = Ledger()
  for key in Storage.keys(:local) {
    date = Date.parse(key.strip_prefix(result_prefix) else continue) else continue
    if read_outcome(Storage.get(:local, key)) is some(outcome) { _ = merged.record(date, outcome) }
  }

  for date, outcome in @ledger.results { _ = merged.record(date, outcome) }
  @ledger = merged
}

fn read_outcome(saved: Str?) -> Outcome? { json.try_decode<Outcome>(try saved) }

// Saves each result whose date has none saved, and returns false if one couldn't be.
fn save_results() -> Bool {
  for date, outcome in @ledger.results {
    saved = Storage.get(:local, result_key(date))
    if read_outcome(saved) is not none { continue }
    if not Storage.set_if_unchanged(:local, result_key(date), saved, json.encode(outcome)) {
      return false
    }
  }

  true
}
