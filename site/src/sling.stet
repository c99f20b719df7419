// Turns a drag into a shot. Pulling back from anywhere on the table aims, as with a slingshot, and
// a drag that starts behind the foul line can first carry the puck sideways.
import ./layout
import ./shot { Shot, angle_nearest, lane_nearest }
import ./vector { Vector }

// A shorter pull is no shot at all, so a tap or a change of mind costs nothing. A finger slips as
// far on a small table as on a large one, so its slack is in screen pixels. The extra hundredth
// keeps rounding from making a shot of exactly 16.
const mouse_slack = 16.0
const finger_slack = 16.01

const widest_finger_pull = 70.0  // In degrees from straight back.
const shortest_carry = 32.0
const full_pull = 186.0

// `pixel` is the length on the table of one screen pixel.
pub type Pointer = mouse | finger(pixel: F64)

type Grip = holding | carrying | pulling

pub type Sling { pointer: Pointer, shot: Shot, anchor: Vector, hand: Vector, grip: Grip }

pub fn Sling.new(pointer: Pointer, shot: Shot, point: Vector) -> Sling {
  if point.x >= layout.foul_line {
    return Sling { pointer, shot, anchor: point, hand: point, grip: :pulling }
  }

  // Taking hold of the puck leaves it where it is, and a press beside it calls it over.
  is_on_puck = (point - shot.start()).length() <= layout.largest_radius
  lane = if is_on_puck { shot.lane } else { lane_nearest(point.y) }
  Sling { pointer, shot: Shot { ..shot, lane }, anchor: point, hand: point, grip: :holding }
}

pub fn Sling.move_to(edit self, point: Vector) {
  @hand = point
  if @is_taut() { @grip = :pulling }

  // A finger that has turned back may have begun its pull, and so carries the puck no further.
  if @is_finger() and @is_backward() { return }
  if @grip == :holding and @pull().y.abs() > shortest_carry { @grip = :carrying }
  if @grip == :carrying {
    @shot.lane = lane_nearest(point.y)
    @anchor.y = point.y

    // Drifting back while carrying is no part of the pull, or a long swipe would end as one.
    if @is_finger() { @anchor.x = min(@anchor.x, point.x) }
  }
}

fn Sling.is_finger(self) -> Bool { @pointer is :finger(_) }

fn Sling.pull(self) -> Vector { @anchor - @hand }
fn Sling.is_backward(self) -> Bool { @pull().degrees().abs() <= widest_finger_pull }

fn Sling.slack(self) -> F64 {
  if @pointer is :finger(pixel) { finger_slack * pixel } else { mouse_slack }
}

// Whether letting go now would slide the puck.
pub fn Sling.is_taut(self) -> Bool {
  @pull().x > @slack() and (@is_backward() or not @is_finger())
}

// The line that the pointer has drawn, from where its pull began to where it is.
pub fn Sling.band(self) -> (Vector, Vector) { (@anchor, @hand) }

pub fn Sling.aimed_shot(self) -> Shot {
  if not @is_taut() { return @shot }
  (length, slack) = (@pull().length(), @slack())

  // A finger's power counts from where it went taut, so that it can be soft at any angle.
  stretch = length - if @is_finger() { length * slack / @pull().x } else { slack }
  power = (stretch / (full_pull - slack) * 100.0).round().to_int_clamped(1, 100)
  Shot { ..@shot, angle: angle_nearest(@pull()), power }
}
