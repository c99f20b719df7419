// Turns a drag into a shot. Pulling back from anywhere on the table aims, as with a slingshot, and
// a drag that starts behind the foul line can first carry the puck sideways.
import ./layout
import ./shot { Shot, angle_nearest, lane_nearest }
import ./vector { Vector }

// A shorter pull is no shot at all, so a tap or a change of mind costs nothing.
const slack = 16.0
const full_pull = 186.0

type Grip = holding | carrying | pulling

pub type Sling { shot: Shot, anchor: Vector, hand: Vector, grip: Grip }

pub fn Sling.new(shot: Shot, point: Vector) -> Sling {
  if point.x >= layout.foul_line {
    return Sling { shot, anchor: point, hand: point, grip: :pulling }
  }

  // Taking hold of the puck leaves it where it is, and a press beside it calls it over.
  is_on_puck = (point - shot.start()).length() <= layout.largest_radius
  lane = if is_on_puck { shot.lane } else { lane_nearest(point.y) }
  Sling { shot: Shot { ..shot, lane }, anchor: point, hand: point, grip: :holding }
}

pub fn Sling.move_to(edit self, point: Vector) {
  @hand = point
  if @is_taut() { @grip = :pulling }
  if @grip == :holding and @pull().y.abs() > 2.0 * slack { @grip = :carrying }
  if @grip == :carrying {
    @shot.lane = lane_nearest(point.y)
    @anchor.y = point.y
  }
}

fn Sling.pull(self) -> Vector { @anchor - @hand }

// Whether letting go now would slide the puck.
pub fn Sling.is_taut(self) -> Bool { @pull().x > slack }

// The line that the pointer has drawn, from where it pressed to where it is.
pub fn Sling.band(self) -> (Vector, Vector) { (@anchor, @hand) }

pub fn Sling.aimed_shot(self) -> Shot {
  if not @is_taut() { return @shot }
  power = ((@pull().length() - slack) / (full_pull - slack) * 100.0).round().to_int_clamped(1, 100)
  Shot { ..@shot, angle: angle_nearest(@pull()), power }
}
