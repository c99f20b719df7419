// What's on the table now, from the daily table if one is open and otherwise from the game.
//
// A shot is played to its end, and saved, as soon as it's let go. The round that's drawn then
// catches up a step at a time.
import ./aiming
import ./board { Event }
import ./daily
import ./effects
import ./game
import ./motion
import ./shot { Shot }
import ./sound
import ./word_book

const step_ms = 1000.0 / F64(motion.steps_per_second)

live ahead = daily.scene else game.scene

pub var round = @ahead.round
pub var table_count = 0  // How many have been set out since the page loaded.

// These wait for the pucks to stop, so that they don't give away how a shot ends.
pub var last_shot = @ahead.last_shot
pub var wanted = @ahead.wanted
pub var contest = game.latest.contest

pub live lineup = @ahead.lineup
pub live board = @round.board
pub live stage = @round.stage
pub live shooter = @round.shooter
pub live player = @lineup[@shooter]

// What's drawn between shots is what was played ahead, and so what a reload would bring back,
// unless it's par's, or a game that may not be saved yet.
tested claim if @stage != :sliding { @round == @ahead.round and @contest == game.latest.contest }

// Replaces whatever is drawn, even in the middle of a shot.
pub fn set_out_table() {
  @table_count += 1
  @round = @ahead.round
  ready_next_shot()
  effects.clear()
}

fn ready_next_shot() {
  @last_shot = @ahead.last_shot
  @wanted = @ahead.wanted
  @contest = game.latest.contest
  aiming.start_afresh()
}

pub fn launch(chosen: Shot) {
  if not @round.slide(chosen) { panic("a shot was lined up that can't be played") }
  events = if daily.is_open { daily.play_shot(chosen) } else { game.play_shot(chosen) }

  // These are counted with the save, so that a reload can't miss one or count it again.
  for event in events {
    if @player.control == :person and event is :coupled(bond, _) {
      word_book.record(@board.couplings.spelling(bond))
    }
  }
}

task animate_shot {
  run while @stage == :sliding

  var last_frame = await Window.next_frame(), unplayed_ms = 0.0
  while @stage == :sliding {
    now = await Window.next_frame()

    // A hidden tab gets no frames, so a long gap counts as a short one.
    unplayed_ms += min(now - last_frame, 100.0)
    last_frame = now
    advance(edit unplayed_ms)
  }

  ready_next_shot()
}

// Time moves in fixed steps, so a shot ends the same way at any frame rate.
fn advance(edit unplayed_ms: F64) {
  var events = List<Event>()
  while unplayed_ms >= step_ms {
    @round.step(edit events)
    unplayed_ms -= step_ms
  }

  for event in events {
    effects.show(event, @board)
    sound.play(event)
  }
}
