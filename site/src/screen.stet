// Where the table lies on the screen. It runs from left to right in a wide window, and from bottom
// to top in a tall one.
import ./layout
import ./motion { Disc }
import ./vector { Vector }

pub const rail = 22.0
pub const gutter = 66.0
pub const full_length = layout.length + gutter + 2.0 * rail
pub const full_width = layout.width + 2.0 * rail

const tall_window = "(orientation: portrait)"

pub var is_tall = Window.matches_media(tall_window)

task follow_window {
  loop {
    await Window.wait_for(["resize"])
    @is_tall = Window.matches_media(tall_window)
  }
}

pub live view_box = if @is_tall {
  "{-rail} {rail - full_length} {full_width} {full_length}"
} else {
  "{-rail} {-rail} {full_length} {full_width}"
}

pub live table_transform = if @is_tall { "rotate(-90)" } else { "rotate(0)" }

// A transform that puts something on the table and keeps it upright, so that it can be read.
pub fn upright_at(position: Vector) -> Text {
  place = "translate({position.x.to_fixed(1)} {position.y.to_fixed(1)})"
  if @is_tall { "{place} rotate(90)" } else { place }
}

// Where on the table an event on the drawing happened.
pub fn table_point(event: PointerEvent) -> Vector {
  (across, down) = (event.x / event.width, event.y / event.height)
  (x, y) = if @is_tall { (1.0 - down, across) } else { (across, down) }
  Vector { x: x * full_length - rail, y: y * full_width - rail }
}

// The length on the table of one screen pixel, at an event on the drawing.
pub fn pixel_length(event: PointerEvent) -> F64 {
  full_length / if @is_tall { event.height } else { event.width }
}

// Where a label for a point can go: just above it on the screen, and not off the drawing.
pub fn room_for_label(point: Vector) -> Vector {
  if @is_tall {
    Vector { x: min(point.x + 62.0, layout.length), y: point.y.clamp(70.0, layout.width - 70.0) }
  } else {
    Vector { x: min(point.x, layout.length), y: max(point.y - 58.0, 0.0) }
  }
}

// Where a label for a pair can go: just below it on the screen or just above, whichever is clearer.
pub fn room_beside(one: Disc, other: Disc, obstacles: [Disc]) -> Vector {
  down = if @is_tall { Vector { x: -1.0 } } else { Vector { y: 1.0 } }
  middle = (one.position + other.position) / 2.0
  reach = (one.position - middle).along(down).abs() + max(one.radius, other.radius) + 15.0
  (below, above) = (middle + down * reach, middle - down * reach)
  if clearance(above, obstacles) > clearance(below, obstacles) { above } else { below }
}

// How much room there is round a point, up to as much as a label needs.
fn clearance(point: Vector, obstacles: [Disc]) -> F64 {
  if not (10.0 < point.y < layout.width - 10.0 and point.x < layout.length) {
    return F64.min_value()
  }

  var room = 45.0
  for disc in obstacles {
    room = min(room, (disc.position - point).length() - disc.radius)
  }

  room
}
