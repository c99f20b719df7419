// The ordinary game: which one an address shows, and when it may replace the saved one. daily.stet
// does the same for the daily tables.
import ./address
import ./board { Event }
import ./checkpoint { Checkpoint }
import ./game_save
import ./players { Lineup }
import ./preferences
import ./scene { Scene }
import ./shot { Shot }
import ./word_book

const seed_count = 1_000_000_000

// How the game on this page stands to the saved one.
type Standing =
  | fresh   // It was dealt for this address, and hasn't been saved.
  | known   // It's been read from the save or written there, but no person has played here yet.
  | played  // A person has played since the page came to this address.

data Current { game: Checkpoint, standing: Standing }

var current = choose_for_address()

pub live latest = @current.game

pub live scene = Scene {
  lineup: @latest.lineup,
  round: @latest.contest.round,
  last_shot: @latest.last_shot,
  wanted: @latest.wanted,
}

// The saved game goes on, unless the address has another seed.
fn choose_for_address() -> Current {
  seed = address.seed()
  if game_save.last_known is some(game) and (seed is none or seed == game.contest.seed) {
    return Current { game, standing: :known }
  }

  game = Checkpoint(
    preferences.lineup,
    seed else Random.below(seed_count),
    seed is not none,
    word_book.counts,
  )
  Current { game, standing: :fresh }
}

// A person's play is a shot, Start, Play again or Next round.
type Occasion = opening | persons_play | computers_shot

// This is the whole rule for when the game is saved.
fn may_save(occasion: Occasion) -> Bool {
  seed = @latest.contest.seed
  match (occasion, @current.standing) {
    // Once a person plays here, this game has the save.
    (:persons_play, _) | (_, :played) => true

    // Until then, the computer only keeps the saved game up to date. It doesn't save a seed's game
    // that's just been opened, or replace a game that another tab has saved.
    (:computers_shot, :fresh) => false
    (:computers_shot, :known) => (game_save.stored()?.contest.seed else seed) == seed

    // Opening a game never replaces a save. It fills an empty one, unless the seed in the address
    // would bring the same game back.
    (:opening, :fresh) => game_save.stored() is none and address.seed() is none
    (:opening, :known) => game_save.stored() is none
  }
}

fn save_if_allowed(occasion: Occasion) {
  if not may_save(occasion) { return }
  game_save.write(@latest)
  if occasion == :opening { @current.standing = :known }
  if occasion == :persons_play { @current.standing = :played }
}

// The page has come to an address, whether or not that shows the game.
pub fn choose_again() {
  game_save.read_again()
  @current = choose_for_address()
}

// The address shows the game, and not a daily table.
pub fn open() { save_if_allowed(:opening) }

pub fn start(lineup: Lineup) {
  @current.game = Checkpoint(lineup, Random.below(seed_count), false, word_book.counts)
  save_if_allowed(:persons_play)
}

pub fn start_next_round() {
  @current.game.start_next_round(word_book.counts)
  save_if_allowed(:persons_play)
}

pub fn play_shot(shot: Shot) -> List<Event> {
  is_person = @latest.lineup[@latest.contest.round.shooter].control == :person
  events = @current.game.play(shot)
  save_if_allowed(if is_person { :persons_play } else { :computers_shot })
  events
}
