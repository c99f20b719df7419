// The ordinary game: which one an address shows, and when it's saved. daily.stet does the same for
// the daily tables.
import storage
import ./address
import ./board { Event }
import ./checkpoint { Checkpoint }
import ./players { Lineup }
import ./preferences
import ./scene { Scene }
import ./shot { Shot }
import ./word_book

const seed_count = 1_000_000_000
const save_key = "game"

// Its game is taken up only as the page comes to an address, so that a game in another tab doesn't
// disturb this one.
live save = storage.slot<Checkpoint?>(save_key, none, from_text: read_save, shows_notice: false)

// The game that this page last read or tried to save, which goes on even if the save has gone.
var own_game = @save.value
var has_person_played = false  // Since the page came to this address.

pub var latest = game_for_address()

pub live scene = Scene {
  lineup: @latest.lineup,
  round: @latest.contest.round,
  last_shot: @latest.last_shot,
  wanted: @latest.wanted,
}

pub live is_unsaved = @save.has_failed

fn read_save(text: Str) -> Checkpoint?? { some(some(try checkpoint.from_text(text))) }

// The slot won't do for this, since it stops following the storage once a save has failed.
fn stored_game() -> Checkpoint? { checkpoint.from_text(try Storage.get(:local, save_key)) }

fn save_game() {
  @own_game = @latest
  @save.set(@latest)

  // A reload that found the older save would undo the shots since then.
  if @save.has_failed { _ = Storage.set(:local, save_key, none) }
}

fn game_for_address() -> Checkpoint {
  seed = address.seed()
  if @own_game is some(own) and (seed is none or seed == own.contest.seed) { return own }
  Checkpoint(
    preferences.lineup,
    seed else Random.below(seed_count),
    seed is not none,
    word_book.counts,
  )
}

pub fn choose_again() {
  if stored_game() is some(saved) { @own_game = saved }
  @has_person_played = false
  @latest = game_for_address()
}

pub fn open() {
  // Nothing else would bring back a deal that isn't in the address, or the shots of one that is.
  if stored_game() is none and (address.seed() is none or is_own_game()) { save_game() }
}

fn is_own_game() -> Bool { @own_game?.contest.seed == @latest.contest.seed }

pub fn start(new_lineup: Lineup) {
  @latest = Checkpoint(new_lineup, Random.below(seed_count), false, word_book.counts)
  begin_round()
}

pub fn start_next_round() {
  @latest.start_next_round(word_book.counts)
  begin_round()
}

fn begin_round() {
  @has_person_played = true
  save_game()
}

pub fn play_shot(chosen: Shot) -> List<Event> {
  is_person = @latest.lineup[@latest.contest.round.shooter].control == :person
  events = @latest.play(chosen)
  if is_person { @has_person_played = true }
  if may_save() { save_game() }
  events
}

// Until a person plays here, the computer's shots only keep the saved game up to date. They don't
// save a seed's game that's just been opened, or replace a game that another tab has saved.
fn may_save() -> Bool {
  seed = @latest.contest.seed
  @has_person_played or (is_own_game() and (stored_game()?.contest.seed else seed) == seed)
}
