fn dragged(points: [(F64, F64)], by: Pointer = :mouse) -> Sling {
  var sling = Sling(by, Shot { puck: 3 }, Vector { x: points[0].0, y: points[0].1 })
  for (x, y) in points[1..] { sling.move_to(Vector { x, y }) }
  sling
}

test "the puck goes the opposite way to the pull, and harder the longer that is" {
  expect dragged([(700.0, 100.0), (599.0, 100.0)]).aimed_shot() == Shot { puck: 3, power: 50 }
  expect dragged([(700.0, 100.0), (400.0, 400.0)]).aimed_shot()
    == Shot { puck: 3, angle: -450, power: 100 }
}

test "a tap, a push forward and a pull that's taken back are no shot" {
  for points in [
    [(700.0, 90.0), (700.0, 90.0), (690.0, 90.0)],
    [(700.0, 90.0), (750.0, 90.0), (900.0, 90.0)],
    [(700.0, 90.0), (500.0, 0.0), (698.0, 90.0)],
  ] {
    expect not dragged(points).is_taut() and dragged(points).aimed_shot() == Shot { puck: 3 }
  }
}

test "a press behind the red line calls the puck over, unless it's on the puck" {
  expect dragged([(170.0, 84.0)]).aimed_shot().lane == 10
  expect dragged([(170.0, 270.0)]).aimed_shot().lane == 50
}

test "the puck can be carried along the line and then pulled, which fixes it there" {
  sling = dragged([(170.0, 240.0), (170.0, 396.0), (69.0, 396.0), (165.0, 300.0), (69.0, 396.0)])
  expect sling.aimed_shot() == Shot { puck: 3, lane: 90, angle: 0, power: 50 }
}

// Here 16 pixels are 48 of the table's units.
const on_a_phone = Pointer.finger(3.0)

test "a finger can carry the puck, drifting as it goes, and its pull begins where it turns back" {
  carry = [(170.0, 240.0), (165.0, 300.0), (150.0, 396.0)]
  expect dragged(carry, by: on_a_phone).aimed_shot() == Shot { puck: 3, lane: 90 }
  expect not dragged(carry + [(105.0, 396.0)], by: on_a_phone).is_taut()
  expect dragged(carry + [(120.0, 366.0), (33.0, 279.0)], by: on_a_phone).aimed_shot()
    == Shot { puck: 3, lane: 90, angle: 450, power: 71 }
}

test "a finger's slanting pull from the puck doesn't carry it" {
  points = List.filled_by(30, step => (170.0 - 4.0 * F64(step), 240.0 + 4.0 * F64(step)))
  shot = dragged(points, by: on_a_phone).aimed_shot()
  expect shot.lane == 50 and shot.angle == -450
}

test "a finger can pull at every power, at any angle and on any screen" {
  (pixel, direction) = (each(0.8, 2.0, 4.0), Vector.from_degrees(each(0.0, 30.0, -60.0, 69.0)))
  var sling = Sling(:finger(pixel), Shot { puck: 3 }, Vector { x: 700.0 }), powers = Set<Int>()
  for length in 0..400 {
    sling.move_to(Vector { x: 700.0 } - direction * F64(length))
    if sling.is_taut() { powers.add(sling.aimed_shot().power) }
  }

  expect powers.size == 100
}

type Slip = Int where -40 <= it <= 40
type Start = Int where 100 <= it <= 400

test "whatever its path, a finger shoots only by ending well back from a place where it has been" (
  start: Start,
  slips: List<(Slip, Slip)>,
) {
  var path = [(F64(start), 240.0)].list()
  for (x, y) in slips {
    last = path[path.size - 1]
    path.push((last.0 + 3.0 * F64(x), last.1 + 3.0 * F64(y)))
  }

  if not dragged(path, by: on_a_phone).is_taut() { return }
  end = path[path.size - 1]
  expect path[0].0 - end.0 > 48.0
  expect path.any(((x, y)) => x - end.0 > 48.0 and (y - end.1).abs() <= 2.7475 * (x - end.0))
}
