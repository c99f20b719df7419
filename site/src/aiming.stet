// The shot that's being lined up, by a person's controls or by the computer.
import ./round { Round }
import ./shot { Angle, Lane, Power, Shot }
import ./shown
import ./sound

pub var shot = first_try(shown.round)

// A person's controls do nothing unless this is true.
pub live can_aim = shown.stage == :aiming and shown.player.control == :person

fn first_try(waiting: Round) -> Shot { Shot { puck: waiting.hand().first() else 0 } }

pub fn start_afresh() { @shot = first_try(shown.round) }

pub fn show_computers(lined_up: Shot) { @shot = lined_up }

pub fn choose_puck(puck: Int) {
  if @can_aim and shown.round.hand().has(puck) { @shot.puck = puck }
}

pub fn set_lane(lane: Lane) {
  if @can_aim { @shot.lane = lane }
}

pub fn set_angle(angle: Angle) {
  if @can_aim { @shot.angle = angle }
}

pub fn set_power(power: Power) {
  if @can_aim { @shot.power = power }
}

// Takes all but the puck from another shot.
pub fn aim_like(other: Shot) {
  if @can_aim { @shot = Shot { ..other, puck: @shot.puck } }
}

pub fn slide() {
  sound.wake()
  if @can_aim { shown.launch(@shot) }
}
