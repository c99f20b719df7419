// The game or the daily table that's being played on this page, and the shot that's being lined up.
import storage
import ./address
import ./aiming
import ./board { Event }
import ./checkpoint { Checkpoint }
import ./daily
import ./effects
import ./motion
import ./players { Lineup }
import ./preferences
import ./puzzle
import ./scene { Scene }
import ./shot { Shot }
import ./sound
import ./word_book

const seed_count = 1_000_000_000
const save_key = "game"
const step_ms = 1000.0 / F64(motion.steps_per_second)

// Its game is taken up only as the page comes to an address, so that a game in another tab doesn't
// disturb this one.
live save = storage.slot<Checkpoint?>(save_key, none, from_text: read_save, shows_notice: false)

// The game that this page last read or tried to save, which goes on even if the save has gone.
var own_game = @save.value
var has_person_played = false  // Since the page came to this address.

var latest = game_for_address()

live game_scene = Scene {
  lineup: @latest.lineup,
  round: @latest.contest.round,
  last_shot: @latest.last_shot,
  wanted: @latest.wanted,
}

// A shot is played to its end here as soon as it's let go, and saved.
live ahead = daily.scene else @game_scene

// The round that's drawn then catches up a step at a time.
pub var round = @ahead.round

// These wait until it has, so that they don't give away how the shot ends.
pub var last_shot = @ahead.last_shot
pub var wanted = @ahead.wanted
pub var contest = @latest.contest

pub var tables_shown = 0

pub live is_unsaved = @save.has_failed
pub live ordinary_lineup = @latest.lineup
pub live lineup = @ahead.lineup
pub live board = @round.board
pub live stage = @round.stage
pub live shooter = @round.shooter
pub live player = @lineup[@shooter]

fn read_save(text: Str) -> Checkpoint?? { some(some(try checkpoint.from_text(text))) }

// The slot won't do for this, since it stops following the storage once a save has failed.
fn stored_game() -> Checkpoint? { checkpoint.from_text(try Storage.get(:local, save_key)) }

fn save_game() {
  @own_game = @latest
  @save.set(@latest)

  // A reload that found the older save would undo the shots since then.
  if @save.has_failed { _ = Storage.set(:local, save_key, none) }
}

fn game_for_address() -> Checkpoint {
  seed = address.seed()
  if @own_game is some(own) and (seed is none or seed == own.contest.seed) { return own }
  Checkpoint(
    preferences.lineup,
    seed else Random.below(seed_count),
    seed is not none,
    word_book.counts,
  )
}

// Daily, Back to game, and the browser's own Back and Forward change only the address. However the
// page comes to one, it shows what loading it would.
task follow_address {
  restart on address.moves

  if address.moves > 0 {
    if stored_game() is some(saved) { @own_game = saved }
    @has_person_played = false
    @latest = game_for_address()
  }

  if address.daily() is some(asked) { open_daily(asked) } else { resume_game() }
  show_latest()
}

fn open_daily(asked: Str) {
  today = daily.today()
  found = puzzle.date_for(asked, today)
  date = found else today
  daily.open(date, is_in_place_of_another: found is none)

  // Otherwise a reload after midnight would open another table.
  if found is none { address.correct_to_table(date) }
}

fn resume_game() {
  daily.close()

  // Nothing else would bring back a deal that isn't in the address, or the shots of one that is.
  if stored_game() is none and (address.seed() is none or is_own_game()) { save_game() }
}

fn is_own_game() -> Bool { @own_game?.contest.seed == @latest.contest.seed }

pub fn start(new_lineup: Lineup) {
  sound.wake()
  daily.close()
  @latest = Checkpoint(new_lineup, Random.below(seed_count), false, word_book.counts)
  begin_round()
  address.drop_seed_and_date()
}

pub fn start_next_round() {
  @latest.start_next_round(word_book.counts)
  begin_round()
}

pub fn try_again() {
  daily.try_again()
  show_latest()
}

pub fn show_par() {
  sound.wake()
  daily.show_par()
  show_latest()
}

pub fn stop_par() {
  daily.stop_par()
  show_latest()
}

fn begin_round() {
  @has_person_played = true
  save_game()
  show_latest()
}

fn show_latest() {
  @tables_shown += 1
  @round = @ahead.round
  ready_next_shot()
  effects.clear()
}

fn ready_next_shot() {
  @last_shot = @ahead.last_shot
  @wanted = @ahead.wanted
  @contest = @latest.contest
  aiming.start_afresh()
}

pub fn launch(chosen: Shot) {
  if not @round.slide(chosen) { panic("a shot was lined up that can't be played") }
  events = if daily.is_open { daily.play_shot(chosen) } else { play_in_game(chosen) }

  // These are counted with the save, so that a reload can't miss one or count it again.
  for event in events {
    if @player.control == :person and event is :coupled(bond, _) {
      word_book.record(@board.couplings.spelling(bond))
    }
  }
}

fn play_in_game(chosen: Shot) -> List<Event> {
  events = @latest.play(chosen)
  if @player.control == :person { @has_person_played = true }
  if may_save() { save_game() }
  events
}

// Until a person plays here, the computer's shots only keep the saved game up to date. They don't
// save a seed's game that's just been opened, or replace a game that another tab has saved.
fn may_save() -> Bool {
  seed = @latest.contest.seed
  @has_person_played or (is_own_game() and (stored_game()?.contest.seed else seed) == seed)
}

// What's drawn between shots is what was played ahead, and so what a reload would bring back,
// unless it's par's, or a game that may not be saved yet.
tested claim if @stage != :sliding { @round == @ahead.round and @contest == @latest.contest }

task play_shot {
  run while @stage == :sliding

  var last_frame = await Window.next_frame(), unplayed_ms = 0.0
  while @stage == :sliding {
    now = await Window.next_frame()

    // A hidden tab gets no frames, so a long gap counts as a short one.
    unplayed_ms += min(now - last_frame, 100.0)
    last_frame = now
    advance(edit unplayed_ms)
  }

  ready_next_shot()
}

// Time moves in fixed steps, so a shot ends the same way at any frame rate.
fn advance(edit unplayed_ms: F64) {
  var events = List<Event>()
  while unplayed_ms >= step_ms {
    @round.step(edit events)
    unplayed_ms -= step_ms
  }

  for event in events {
    effects.show(event, @board)
    sound.play(event)
  }
}

