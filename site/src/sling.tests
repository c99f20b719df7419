fn dragged(points: [(F64, F64)]) -> Sling {
  var sling = Sling(Shot { puck: 3 }, Vector { x: points[0].0, y: points[0].1 })
  for (x, y) in points[1..] { sling.move_to(Vector { x, y }) }
  sling
}

test "the puck goes the opposite way to the pull, and harder the longer that is" {
  expect dragged([(700.0, 100.0), (599.0, 100.0)]).aimed_shot() == Shot { puck: 3, power: 50 }
  expect dragged([(700.0, 100.0), (400.0, 400.0)]).aimed_shot()
    == Shot { puck: 3, angle: -450, power: 100 }
}

test "a tap, a push forward and a pull that's taken back are no shot" {
  for points in [
    [(700.0, 90.0), (700.0, 90.0), (690.0, 90.0)],
    [(700.0, 90.0), (750.0, 90.0), (900.0, 90.0)],
    [(700.0, 90.0), (500.0, 0.0), (698.0, 90.0)],
  ] {
    expect not dragged(points).is_taut() and dragged(points).aimed_shot() == Shot { puck: 3 }
  }
}

test "a press behind the foul line calls the puck over, unless it's on the puck" {
  expect dragged([(170.0, 84.0)]).aimed_shot().lane == 10
  expect dragged([(170.0, 270.0)]).aimed_shot().lane == 50
}

test "the puck can be carried along the line and then pulled, which fixes it there" {
  sling = dragged([(170.0, 240.0), (170.0, 396.0), (69.0, 396.0), (165.0, 300.0), (69.0, 396.0)])
  expect sling.aimed_shot() == Shot { puck: 3, lane: 90, angle: 0, power: 50 }
}
