// What a player chooses on their turn. The types allow only shots that can really be played.
import ./layout
import ./vector { Vector }

pub const widest_angle = 600

// Where the puck starts, as a percentage of the way from the left rail to the right.
pub type Lane = Int where 0 <= it <= 100

// In tenths of a degree, to the right of straight ahead.
pub type Angle = Int where -widest_angle <= it <= widest_angle

pub type Power = Int where 1 <= it <= 100

pub data Shot { puck: Int, lane: Lane = 50, angle: Angle = 0, power: Power = 50 }

const lane_spacing = (layout.width - 2.0 * layout.largest_radius) / 100.0

pub fn Shot.start(self) -> Vector {
  Vector { x: layout.launch_line, y: layout.largest_radius + F64(@lane) * lane_spacing }
}

pub fn Shot.direction(self) -> Vector { Vector.from_degrees(F64(@angle) / 10.0) }
pub fn Shot.velocity(self) -> Vector { @direction() * (250.0 + 11.0 * F64(@power)) }

// A shot with the goal's puck, which is some fraction of the way from this one to the goal.
pub fn Shot.blended(self, goal: Shot, fraction: F64) -> Shot {
  Shot {
    puck: goal.puck,
    lane: between(@lane, goal.lane, fraction).to_int_clamped(0, 100),
    angle: between(@angle, goal.angle, fraction).to_int_clamped(-widest_angle, widest_angle),
    power: between(@power, goal.power, fraction).to_int_clamped(1, 100),
  }
}

fn between(from: Int, to: Int, fraction: F64) -> F64 { F64(from) + F64(to - from) * fraction }

pub fn lane_nearest(y: F64) -> Lane {
  ((y - layout.largest_radius) / lane_spacing).round().to_int_clamped(0, 100)
}

pub fn angle_nearest(direction: Vector) -> Angle {
  (direction.degrees() * 10.0).round().to_int_clamped(-widest_angle, widest_angle)
}

expect [0.0, 45.0, 240.0, 435.0, 900.0].map(lane_nearest) == [0, 0, 50, 100, 100]
expect angle_nearest(Vector { x: 1.0, y: -1.0 }) == -450
expect angle_nearest(Vector { y: 1.0 }) == 600
