// The game that's being played on this page, and the shot that's being lined up.
import router
import storage
import web
import ./board { Event }
import ./checkpoint { Checkpoint }
import ./effects
import ./motion
import ./planner { Planner, Skill }
import ./players { Lineup }
import ./preferences
import ./shot { Angle, Lane, Power, Shot }
import ./sound
import ./word_book

const seed_count = 1_000_000_000
const save_key = "game"
const step_ms = 1000.0 / F64(motion.steps_per_second)

// This is read only as the page opens, so that a game in another tab doesn't disturb this one.
live save = storage.slot<Checkpoint?>(save_key, none, from_text: read_save, shows_notice: false)

// A shot is played to its end here as soon as it's let go, and saved. The contest, which is what
// the page draws, then catches up a step at a time.
var latest = first_game()
pub var contest = @latest.contest
pub var last_shot = @latest.last_shot
pub var shot = first_try()
pub var games_started = 0

pub live is_unsaved = @save.has_failed
pub live lineup = @latest.lineup
pub live round = @contest.round
pub live board = @contest.round.board
pub live stage = @contest.round.stage
pub live shooter = @contest.round.shooter
pub live player = @lineup[@shooter]
pub live can_aim = @stage == :aiming and @player.control == :person

fn read_save(text: Str) -> Checkpoint?? { some(some(try checkpoint.from_text(text))) }

fn save_game() {
  @save.set(@latest)

  // A reload that found the older save would undo the shots since then.
  if @save.has_failed { _ = Storage.set(:local, save_key, none) }
}

// An address such as "?seed=7" deals the same words each time, for friends to compare scores.
fn seed_in_address() -> Int? { router.query("seed")?.to_int() }

fn first_game() -> Checkpoint {
  seed = seed_in_address()
  if @save.value is some(saved) and (seed is none or seed == saved.contest.seed) { return saved }
  Checkpoint(preferences.lineup, seed else Random.below(seed_count))
}

// Nothing else would bring back a deal that isn't in the address.
task save_first_game {
  if @save.value is none and seed_in_address() is none { save_game() }
}

fn first_try() -> Shot { Shot { puck: @contest.round.hand().first() else 0 } }

pub fn start(new_lineup: Lineup) {
  sound.wake()
  @games_started += 1
  @latest = Checkpoint(new_lineup, Random.below(seed_count))
  begin_round()
  if router.query("seed") is not none {
    router.replace(web.with_query_param(Href.on_this_site(router.url) else "/", "seed", none))
  }
}

pub fn start_next_round() {
  @latest.start_next_round()
  begin_round()
}

fn begin_round() {
  save_game()
  @contest = @latest.contest
  @last_shot = @latest.last_shot
  @shot = first_try()
  effects.clear()
}

pub fn choose_puck(puck: Int) {
  if @can_aim and @round.hand().has(puck) { @shot.puck = puck }
}

pub fn set_lane(lane: Lane) {
  if @can_aim { @shot.lane = lane }
}

pub fn set_angle(angle: Angle) {
  if @can_aim { @shot.angle = angle }
}

pub fn set_power(power: Power) {
  if @can_aim { @shot.power = power }
}

// Takes all but the puck from another shot.
pub fn aim_like(other: Shot) {
  if @can_aim { @shot = Shot { ..other, puck: @shot.puck } }
}

pub fn slide() {
  sound.wake()
  if @can_aim { launch(@shot) }
}

fn launch(chosen: Shot) {
  if not @contest.slide(chosen) { panic("a shot was lined up that can't be played") }
  events = @latest.play(chosen)
  save_game()

  // These are counted with the save, so that a reload can't miss one or count it again.
  for event in events {
    if @player.control == :person and event is :coupled(bond, _) {
      word_book.record(@board.couplings.spelling(bond))
    }
  }
}

// What's drawn between shots is what a reload would bring back.
tested claim if @stage != :sliding { @contest == @latest.contest }

task play_shot {
  run while @stage == :sliding

  var last_frame = await Window.next_frame(), unplayed_ms = 0.0
  while @stage == :sliding {
    now = await Window.next_frame()

    // A hidden tab gets no frames, so a long gap counts as a short one.
    unplayed_ms += min(now - last_frame, 100.0)
    last_frame = now
    advance(edit unplayed_ms)
  }

  @last_shot = @latest.last_shot
  @shot = first_try()
}

// Time moves in fixed steps, so a shot ends the same way at any frame rate.
fn advance(edit unplayed_ms: F64) {
  var events = List<Event>()
  while unplayed_ms >= step_ms {
    @contest.step(edit events)
    unplayed_ms -= step_ms
  }

  for event in events {
    effects.show(event, @board)
    sound.play(event)
  }
}

task play_for_computer {
  run while @stage == :aiming
  restart on @games_started

  skill = @player.control.skill else return
  await sleep(700ms)
  chosen = await plan(skill)

  // It lines the shot up in plain view, so that the others can see what it's trying.
  resting = @shot
  for twentieths in 1..=20 {
    @shot = resting.blended(chosen, F64(twentieths) / 20.0)
    await sleep(25ms)
  }

  await sleep(700ms)
  launch(chosen)
}

fn plan(skill: Skill) -> Shot {
  var planner = Planner(@round, skill, Random.below(seed_count))
  while not planner.is_done() {
    planner.try_a_shot()
    await sleep(1ms)
  }

  planner.play()
}
