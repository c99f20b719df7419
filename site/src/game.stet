// The game that's being played on this page, and the shot that's being lined up.
import router
import ./board { Event }
import ./contest { Contest }
import ./effects
import ./motion
import ./planner { Planner, Skill }
import ./players { Lineup }
import ./preferences
import ./report { report }
import ./shot { Angle, Lane, Power, Shot }
import ./sound
import ./word_book

const seed_count = 1_000_000_000
const step_ms = 1000.0 / F64(motion.steps_per_second)

pub var lineup: Lineup = preferences.lineup
pub var contest = Contest(first_seed(), @lineup.size)
pub var shot = first_try()
pub var last_shot = ""  // What the last shot of this round did, in words.
pub var games_started = 0

pub live round = @contest.round
pub live board = @contest.round.board
pub live stage = @contest.round.stage
pub live shooter = @contest.round.shooter
pub live player = @lineup[@shooter]
pub live can_aim = @stage == :aiming and @player.control == :person

// An address such as "?seed=7" deals the same words each time, for friends to compare scores.
fn first_seed() -> Int { router.query("seed")?.to_int() else Random.below(seed_count) }

fn first_try() -> Shot { Shot { puck: @contest.round.hand().first() else 0 } }

pub fn start(new_lineup: Lineup) {
  sound.wake()
  @games_started += 1
  @lineup = new_lineup
  @contest = Contest(Random.below(seed_count), new_lineup.size)
  begin_round()
}

pub fn start_next_round() {
  @contest.start_next_round()
  begin_round()
}

fn begin_round() {
  @shot = first_try()
  @last_shot = ""
  effects.clear()
}

pub fn choose_puck(puck: Int) {
  if @can_aim and @round.hand().has(puck) { @shot.puck = puck }
}

pub fn set_lane(lane: Lane) {
  if @can_aim { @shot.lane = lane }
}

pub fn set_angle(angle: Angle) {
  if @can_aim { @shot.angle = angle }
}

pub fn set_power(power: Power) {
  if @can_aim { @shot.power = power }
}

// Takes all but the puck from another shot.
pub fn aim_like(other: Shot) {
  if @can_aim { @shot = Shot { ..other, puck: @shot.puck } }
}

pub fn slide() {
  sound.wake()
  if @can_aim { launch(@shot) }
}

fn launch(chosen: Shot) {
  if not @contest.slide(chosen) { panic("a shot was lined up that can't be played") }
}

task play_shot {
  run while @stage == :sliding

  (seat, word, before) = (@shooter, Text(@board.word(@shot.puck)), copy @board)
  var events = List<Event>()
  var last_frame = await Window.next_frame(), unplayed_ms = 0.0
  while @stage == :sliding {
    now = await Window.next_frame()

    // A hidden tab gets no frames, so a long gap counts as a short one.
    unplayed_ms += min(now - last_frame, 100.0)
    last_frame = now
    events.append(advance(edit unplayed_ms))
  }

  @last_shot = report(@lineup.map(seated => seated.name), seat, word, before, @board, events)
  @shot = first_try()
}

// Time moves in fixed steps, so a shot ends the same way at any frame rate.
fn advance(edit unplayed_ms: F64) -> List<Event> {
  is_by_person = @player.control == :person
  var events = List<Event>()
  while unplayed_ms >= step_ms {
    @contest.step(edit events)
    unplayed_ms -= step_ms
  }

  for event in events {
    effects.show(event, @board)
    sound.play(event)
    if is_by_person and event is :coupled(bond, _) {
      word_book.record(@board.couplings.spelling(bond))
    }
  }

  events
}

task play_for_computer {
  run while @stage == :aiming
  restart on @games_started

  skill = @player.control.skill else return
  await sleep(700ms)
  chosen = await plan(skill)

  // It lines the shot up in plain view, so that the others can see what it's trying.
  resting = @shot
  for twentieths in 1..=20 {
    @shot = resting.blended(chosen, F64(twentieths) / 20.0)
    await sleep(25ms)
  }

  await sleep(700ms)
  launch(chosen)
}

fn plan(skill: Skill) -> Shot {
  var planner = Planner(@round, skill, Random.below(seed_count))
  while not planner.is_done() {
    planner.try_a_shot()
    await sleep(1ms)
  }

  planner.play()
}
