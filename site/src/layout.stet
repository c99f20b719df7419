// The table's measurements, which the physics, the scoring and the drawing share.
pub const length = 1080.0
pub const width = 480.0
pub const launch_line = 170.0

// A puck that stops short of this is removed. It leaves room for the largest puck to be launched
// beside another that only just crossed it.
pub const red_line = 270.0

pub const largest_radius = 45.0

// A longer word has a larger and heavier puck.
pub fn radius_for(word: Str) -> F64 { min(27.0 + 3.0 * F64(word.size), largest_radius) }

pub table Zone | start: F64 | end: F64 | points: Int {
  near         | red_line   | 570.0    | 1
  middle       | 570.0      | 790.0    | 2
  far          | 790.0      | 960.0    | 3
  brink        | 960.0      | length   | 5
}

// A line belongs to the zone that starts there.
pub fn points_at(distance: F64) -> Int {
  claim every zone: Zone {
    if zone.start <= distance < zone.end { result == zone.points }
  }

  claim (result > 0) == (red_line <= distance < length)

  // These are spelled out, so that they don't follow a slip in the table.
  claim (result == 1) == (270.0 <= distance < 570.0)
    and (result == 2) == (570.0 <= distance < 790.0)
  claim (result == 3) == (790.0 <= distance < 960.0)
    and (result == 5) == (960.0 <= distance < 1080.0)

  zone = Zone.all.first_where(zone => zone.start <= distance < zone.end) else return 0
  zone.points
}

expect [269.9, 270.0, 569.9, 570.0, 790.0, 960.0, 1079.9, 1080.0].map(points_at)
  == [0, 1, 1, 2, 3, 5, 5, 0]
