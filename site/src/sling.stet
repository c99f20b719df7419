// Turns a drag into a shot. Pulling back from anywhere on the table aims, as with a slingshot, and
// a drag that starts behind the red line can first carry the puck sideways.
import ./layout
import ./shot { Power, Shot, angle_nearest, lane_nearest }
import ./vector { Vector }

const shortest_carry = 32.0
const full_pull = 186.0

// `pixel` is the length on the table of one screen pixel.
pub type Pointer = mouse | finger(pixel: F64)

type Grip = holding | carrying | pulling

pub type Sling {
  pointer: Pointer,
  shot: Shot,
  anchor: Vector,
  hand: Vector,
  grip: Grip,
  power: Power? = none,  // There's none while it's slack.
}

pub fn Sling.new(pointer: Pointer, shot: Shot, point: Vector) -> Sling {
  if point.x >= layout.red_line {
    return Sling { pointer, shot, anchor: point, hand: point, grip: :pulling }
  }

  // Taking hold of the puck leaves it where it is, and a press beside it calls it over.
  is_on_puck = (point - shot.start()).length() <= layout.largest_radius
  lane = if is_on_puck { shot.lane } else { lane_nearest(point.y) }
  Sling { pointer, shot: Shot { ..shot, lane }, anchor: point, hand: point, grip: :holding }
}

pub fn Sling.move_to(edit self, point: Vector) {
  (@hand, @power) = (point, none)
  match @pointer {
    :mouse => @follow_mouse()
    :finger(pixel) => @follow_finger(pixel)
  }
}

// A shorter pull is no shot at all, so a click or a change of mind costs nothing.
const mouse_slack = 16.0

fn Sling.follow_mouse(edit self) {
  pull = @pull()
  if pull.x > mouse_slack {
    @tighten((pull.length() - mouse_slack) / (full_pull - mouse_slack))
  } else {
    @carry()
  }
}

// A finger slips as far on a small table as on a large one, so its slack is in screen pixels. The
// extra hundredth keeps rounding from making a shot of exactly 16.
const finger_slack = 16.01
const widest_finger_pull = 70.0  // In degrees from straight back.

fn Sling.follow_finger(edit self, pixel: F64) {
  (pull, slack) = (@pull(), finger_slack * pixel)

  // A finger that has turned back may have begun its pull, so only one that hasn't can carry.
  if pull.degrees().abs() > widest_finger_pull {
    @carry()

    // Drifting back while carrying is no part of the pull, or a long swipe would end as one.
    if @grip == :carrying { @anchor.x = min(@anchor.x, @hand.x) }
  } else if pull.x > slack {
    // Its power counts from where it went taut, so that it can be soft at any angle.
    @tighten((pull.length() - pull.length() * slack / pull.x) / (full_pull - slack))
  }
}

fn Sling.pull(self) -> Vector { @anchor - @hand }

// From now on the puck stays where it is, even if the sling goes slack again.
fn Sling.tighten(edit self, fraction_of_full: F64) {
  @grip = :pulling
  @power = (fraction_of_full * 100.0).round().to_int_clamped(1, 100)
}

// A puck that's held follows the hand sideways, once that has moved far enough.
fn Sling.carry(edit self) {
  if @grip == :holding and @pull().y.abs() > shortest_carry { @grip = :carrying }
  if @grip != :carrying { return }
  @shot.lane = lane_nearest(@hand.y)
  @anchor.y = @hand.y
}

// Whether letting go now would slide the puck.
pub fn Sling.is_taut(self) -> Bool { @power is not none }

// The line that the pointer has drawn, from where its pull began to where it is.
pub fn Sling.band(self) -> (Vector, Vector) { (@anchor, @hand) }

pub fn Sling.aimed_shot(self) -> Shot {
  power = @power else return @shot
  Shot { ..@shot, angle: angle_nearest(@pull()), power }
}
