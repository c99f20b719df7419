// How pucks slide, bounce and hold together. Nothing here knows about words.
//
// A coupled pair is two weights on a rigid rod. That's enough to make it lopsided: it turns about a
// point nearer the heavier puck, and spins when it's hit off center.
import json { Json }
import ./vector { Vector }

pub const steps_per_second = 240
pub const friction = 400.0  // This is the speed that a puck loses each second.

const step_seconds = 1.0 / F64(steps_per_second)
const puck_bounce = 0.7
const rail_bounce = 0.8
const spring_speed = 110.0

// Pucks are left this far apart after they meet, so that rounding can't make them meet again.
const clearance = 0.05

pub data Disc { position: Vector, velocity: Vector = Vector {}, radius: F64 }
pub Disc is Json

pub fn Disc.mass(self) -> F64 { @radius * @radius }
pub fn Disc.is_moving(self) -> Bool { @velocity.x != 0.0 or @velocity.y != 0.0 }

pub fn Disc.touches(self, other: Disc) -> Bool {
  (across, down) = (other.position.x - @position.x, other.position.y - @position.y)
  reach = @radius + other.radius
  across * across + down * down <= reach * reach
}

// The point on this disc's edge that's nearest to the other.
pub fn Disc.edge_toward(self, other: Disc) -> Vector {
  @position + @position.toward(other.position) * @radius
}

pub fn Disc.glide(edit self) {
  if not @is_moving() { return }
  speed = @velocity.length()
  @velocity = @velocity * (max(speed - friction * step_seconds, 0.0) / speed)
  @position += @velocity * step_seconds
}

// Keeps a pair edge to edge, and stops them from closing or parting. Their momentum is unchanged.
pub fn hold_together(edit one: Disc, edit other: Disc) {
  axis = one.position.toward(other.position)
  share = other.mass() / (one.mass() + other.mass())
  slack = (other.position - one.position).length() - one.radius - other.radius
  one.position += axis * (slack * share)
  other.position -= axis * (slack * (1.0 - share))

  parting_speed = (other.velocity - one.velocity).along(axis)
  one.velocity += axis * (parting_speed * share)
  other.velocity -= axis * (parting_speed * (1.0 - share))
}

// The halves of a broken pair spring apart, or they'd still be touching and would couple again.
pub fn spring_apart(edit struck: Disc, edit freed: Disc) {
  axis = struck.position.toward(freed.position)
  share = freed.mass() / (struck.mass() + freed.mass())
  freed.position += axis * clearance
  struck.velocity -= axis * (spring_speed * share)
  freed.velocity += axis * (spring_speed * (1.0 - share))
}

// A disc that something has run into, and the partner that it would take with it.
pub data Body { disc: Disc, partner: Disc? = none }

fn Body.shift(edit self, offset: Vector) {
  @disc.position += offset
  if edit @partner is some(partner) { partner.position += offset }
}

fn Body.push(edit self, impulse: Vector) {
  @disc.velocity += impulse / @disc.mass()
  if edit @partner is some(partner) { hold_together(edit @disc, edit partner) }
}

// The speed that the disc gains from one unit of impulse. A partner resists only along the rod.
fn Body.give(self, direction: Vector) -> F64 {
  alone = 1.0 / @disc.mass()
  partner = @partner else return alone
  lineup = @disc.position.toward(partner.position).along(direction)
  alone - lineup * lineup * (alone - 1.0 / (@disc.mass() + partner.mass()))
}

// How fast two discs are closing along the line between their centers, or 0 if they're parting.
pub spec fn closing_speed(one: Disc, other: Disc) -> F64 {
  max((one.velocity - other.velocity).along(one.position.toward(other.position)), 0.0)
}

// Bounces two touching bodies off each other, and returns the speed at which they met.
pub fn collide(edit one: Body, edit other: Body) -> F64 {
  claim identical(result, closing_speed(old one.disc, old other.disc))

  normal = one.disc.position.toward(other.disc.position)
  distance = (other.disc.position - one.disc.position).length()
  overlap = one.disc.radius + other.disc.radius + clearance - distance
  one.shift(normal * (-overlap / 2.0))
  other.shift(normal * (overlap / 2.0))

  speed = max((one.disc.velocity - other.disc.velocity).along(normal), 0.0)
  impulse = (1.0 + puck_bounce) * speed / (one.give(normal) + other.give(normal))
  one.push(normal * -impulse)
  other.push(normal * impulse)
  speed
}

// Bounces a body off a rail that it has sunk into, and returns the speed at which it hit.
pub fn Body.rebound(edit self, inward: Vector, depth: F64) -> F64 {
  @shift(inward * depth)
  speed = max(-@disc.velocity.along(inward), 0.0)
  @push(inward * ((1.0 + rail_bounce) * speed / @give(inward)))
  speed
}
