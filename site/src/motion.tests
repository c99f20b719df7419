type Speed = Int where -900 <= it <= 900
type Angle = Int where -90 <= it <= 90

fn disc_at(x: F64, y: F64, radius: F64) -> Disc { Disc { position: Vector { x, y }, radius } }

fn discs_of(bodies: [Body]) -> List<Disc> {
  bodies.map(body => body.disc) + bodies.filter_map(body => body.partner)
}

fn momentum(discs: [Disc]) -> Vector {
  var total = Vector {}
  for disc in discs { total += disc.velocity * disc.mass() }
  total
}

fn energy(discs: [Disc]) -> F64 {
  discs.sum(disc => disc.mass() * disc.velocity.along(disc.velocity))
}

test "a puck slides as far as its speed and the friction say" {
  var disc = Disc { position: Vector {}, velocity: Vector { x: 600.0 }, radius: 40.0 }
  while disc.is_moving() { disc.glide() }
  expect disc.position.x.is_near(450.0, 2.0) and disc.position.y == 0.0
}

test "a square hit hands most of the speed to a puck of the same size" {
  var one = Body { disc: disc_at(0.0, 0.0, 40.0) }, other = Body { disc: disc_at(80.0, 0.0, 40.0) }
  one.disc.velocity.x = 100.0
  expect collide(edit one, edit other) == 100.0
  expect one.disc.velocity.x.is_near(15.0, 1e-9) and other.disc.velocity.x.is_near(85.0, 1e-9)
  expect not one.disc.touches(other.disc)
}

test "a hit on a pair keeps the momentum, adds no energy and leaves the pair joined" (
  along: Speed,
  across: Speed,
  angle: Angle,
) {
  velocity = Vector { x: F64(along), y: F64(across) }
  partner = Disc {
    position: Vector { x: 80.0 } + Vector.from_degrees(F64(angle)) * 85.0,
    radius: 45.0,
  }

  var one = Body { disc: Disc { position: Vector {}, velocity, radius: 41.0 } }
  var pair = Body { disc: disc_at(80.0, 0.0, 40.0), partner }
  before = discs_of([one, pair])
  speed = collide(edit one, edit pair)
  after = discs_of([one, pair])

  expect (momentum(after) - momentum(before)).length() < 1e-3
  expect energy(after) <= energy(before) + 1e-3
  expect (after[2].position - after[1].position).length().is_near(85.0, 1e-6)
  if speed > 0.0 {
    expect (after[1].velocity.x - after[0].velocity.x).is_near(0.7 * speed, 1e-6)
  }
}

test "a puck leaves a rail a little slower than it came" {
  var body = Body {
    disc: Disc { position: Vector {}, velocity: Vector { x: 50.0, y: -100.0 }, radius: 40.0 },
  }

  expect body.rebound(Vector { y: 1.0 }, 3.0) == 100.0
  expect body.disc.position.y == 3.0
  expect body.disc.velocity.x == 50.0 and body.disc.velocity.y.is_near(80.0, 1e-9)
}

test "a puck that's already leaving a rail gains no speed from it" {
  var body = Body {
    disc: Disc { position: Vector {}, velocity: Vector { y: 100.0 }, radius: 40.0 },
  }

  expect body.rebound(Vector { y: 1.0 }, 3.0) == 0.0
  expect body.disc.position.y == 3.0 and body.disc.velocity == Vector { y: 100.0 }
}

test "discs touch from the moment that their edges meet, in any direction" {
  middle = disc_at(100.0, 200.0, 36.0)
  for (x, y) in [(81.0, 0.0), (-81.0, 0.0), (0.0, 81.0), (0.0, -81.0), (48.6, 64.7)] {
    expect middle.touches(disc_at(100.0 + x, 200.0 + y, 45.0))
    expect not middle.touches(disc_at(100.0 + x * 1.002, 200.0 + y * 1.002, 45.0))
  }
}
