// The pucks on the table, where the physics meets the rules for coupling.
import json { Json }
import ./couplings { Bond, Couplings, Force }
import ./fair_play {
  clasp_distance, clears, explains_losses, extends, has_only_moved, is_fair, is_past_the_end,
  is_short,
}
import ./layout
import ./lexicon
import ./motion { Body, Disc }
import ./vector { Vector }

// Pucks that meet at least this fast break the couplings that they're in.
pub const breaking_speed = 700.0

// Something that a player would see or hear.
pub type Event =
  | knock(striker: Int, struck: Int, speed: F64)
  | rail(puck: Int, speed: F64)
  | coupled(bond: Bond, at: Vector)
  | split(bond: Bond, at: Vector)
  | fell(puck: Int, disc: Disc)
  | swept(puck: Int, disc: Disc)

// A puck that's in a hand, or has left the table, has no disc.
pub type Board { pub readonly couplings: Couplings, pub readonly discs: List<Disc?> }
  claim @discs.size == @couplings.words.size
  // Both halves of a compound are on the table.
  claim every bond in @couplings.bonds {
    @discs[bond.head] is not none and @discs[bond.tail] is not none
  }

pub Board is Json

pub fn Board.new(take couplings: Couplings) -> Board {
  proved require couplings.bonds.is_empty()

  Board { discs: List.filled(couplings.words.size, none), couplings }
}

pub fn Board.word(self, puck: Int) -> Str { @couplings.words[puck] }

pub fn Board.place(edit self, puck: Int, position: Vector, velocity: Vector = Vector {}) {
  @discs[puck] = Disc { position, velocity, radius: layout.radius_for(@word(puck)) }
}

// Couples two pucks that have been placed edge to edge, for a table that opens with a compound.
pub fn Board.couple(edit self, head: Int, tail: Int, owner: Int) {
  require @discs[head] is not none, @discs[tail] is not none

  if @couplings.meet(head, tail, :soft, owner) is none { panic("these pucks can't couple") }
}

pub fn Board.disc(self, puck: Int) -> Disc {
  @discs[puck] else panic("the puck isn't on the table")
}

pub fn Board.is_still(self) -> Bool {
  claim result == every slot in @discs {
    if slot is some(disc) { disc.velocity.x == 0.0 and disc.velocity.y == 0.0 }
  }

  not @discs.any(disc => disc?.is_moving() else false)
}

// Whether a saved table could be one at rest. The claims say nothing of sizes, speeds or places,
// where a wild number could hang the page.
pub fn Board.is_believable(self) -> Bool {
  for puck, slot in @discs {
    disc = slot else continue
    if disc.is_moving() or disc.radius != layout.radius_for(@word(puck)) { return false }
    if not (0.0 < disc.position.x < 2.0 * layout.length) { return false }
    if not (0.0 < disc.position.y < layout.width) { return false }
  }

  true
}

// The point where a compound's halves join, which is what counts as its place.
pub fn Board.clasp(self, bond: Bond) -> Vector { @disc(bond.head).edge_toward(@disc(bond.tail)) }

pub fn Board.points(self, bond: Bond) -> Int {
  claim result == layout.points_at(clasp_distance(@disc(bond.head), @disc(bond.tail)))

  layout.points_at(@clasp(bond).x)
}

// The pucks on the table, loose or not, whose words make a compound with this one's.
pub fn Board.partners_for(self, puck: Int) -> List<Int> {
  List
    .filled_by(@discs.size, other => other)
    .filter(other => @discs[other] is not none and lexicon.are_partners(@word(puck), @word(other)))
}

// Moves everything on by one step of time, during the shooter's turn.
pub fn Board.step(edit self, shooter: Int, edit events: List<Event>) {
  claim extends(events, old events)
  claim is_fair(old self, self, shooter, events, (old events).size)
  claim every puck in 0..@discs.size { not is_past_the_end(self, puck) }

  @glide()
  @collide_all(shooter, edit events)
  @keep_all_within_rails(edit events)
  @drop_fallen(edit events)
}

fn Board.glide(edit self) {
  claim has_only_moved(old self, self)

  for edit slot in @discs {
    if edit slot is some(disc) { disc.glide() }
  }

  for bond in copy @couplings.bonds { @hold(bond) }
}

fn Board.collide_all(edit self, shooter: Int, edit events: List<Event>) {
  claim extends(events, old events)
  claim is_fair(old self, self, shooter, events, (old events).size)

  for (one, other) in @touching_pairs() {
    invariant is_fair(old self, self, shooter, events, (old events).size)

    @collide(one, other, shooter, edit events)
  }
}

fn Board.keep_all_within_rails(edit self, edit events: List<Event>) {
  // A rail never breaks a coupling.
  claim has_only_moved(old self, self)
  claim extends(events, old events)

  for puck in 0..@discs.size {
    invariant has_only_moved(old self, self) and extends(events, old events)

    @keep_within_rails(puck, edit events)
  }
}

fn Board.drop_fallen(edit self, edit events: List<Event>) {
  claim clears(old self, self, puck => is_past_the_end(old self, puck))
  claim every puck in 0..@discs.size { not is_past_the_end(self, puck) }
  claim extends(events, old events)
  claim explains_losses(old self, self, events, (old events).size)

  for puck in 0..@discs.size {
    invariant clears(old self, self, other => other < puck and is_past_the_end(old self, other))
    invariant extends(events, old events)
    invariant explains_losses(old self, self, events, (old events).size)

    if not @is_over_the_edge(puck) { continue }
    events.append(@remove(puck).map(((lost, disc)) => Event.fell(lost, disc)))
  }
}

// Clears away any puck that stopped short of the red line, along with its partner.
pub fn Board.sweep(edit self, edit events: List<Event>) {
  claim clears(old self, self, puck => is_short(old self, puck))
  claim extends(events, old events)
  claim explains_losses(old self, self, events, (old events).size)

  for puck in 0..@discs.size {
    invariant clears(old self, self, other => other < puck and is_short(old self, other))
    invariant extends(events, old events)
    invariant explains_losses(old self, self, events, (old events).size)

    disc = @discs[puck] else continue
    if disc.position.x >= layout.red_line { continue }
    events.append(@remove(puck).map(((lost, lost_disc)) => Event.swept(lost, lost_disc)))
  }
}

// The halves of a compound always touch, and that doesn't count.
spec fn Board.are_meeting(self, one: Int, other: Int) -> Bool {
  0 <= one < other < @discs.size
    and @discs[one] is some(disc)
    and @discs[other] is some(other_disc)
    and disc.touches(other_disc)
    and @couplings.partner_of(one) != other
}

fn Board.touching_pairs(self) -> List<(Int, Int)> {
  claim every pair: (Int, Int) { result.has(pair) == @are_meeting(pair.0, pair.1) }

  var pairs = List<(Int, Int)>()
  for one in 0..@discs.size {
    disc = @discs[one] else continue
    for other in one + 1..@discs.size {
      invariant every pair: (Int, Int) {
        pairs.has(pair)
          == (@are_meeting(pair.0, pair.1) and (pair.0 < one or (pair.0 == one and pair.1 < other)))
      }

      other_disc = @discs[other] else continue
      if disc.touches(other_disc) and @couplings.partner_of(one) != other {
        pairs.push((one, other))
      }
    }
  }

  pairs
}

// A hard hit frees both pucks. Two free pucks couple if they can, with the faster one's word first
// if that's an entry.
spec fn bonds_after_hit(
  before: Couplings,
  faster: Int,
  slower: Int,
  speed: F64,
  shooter: Int,
) -> [Bond] {
  kept =
    before.bonds.filter(bond => not (speed >= 700.0 and (bond.holds(faster) or bond.holds(slower))))
  if kept.any(bond => bond.holds(faster) or bond.holds(slower)) { return kept }
  if lexicon.is_listed(before.words[faster], before.words[slower]) {
    kept + [Bond { head: faster, tail: slower, owner: shooter }]
  } else if lexicon.is_listed(before.words[slower], before.words[faster]) {
    kept + [Bond { head: slower, tail: faster, owner: shooter }]
  } else {
    kept
  }
}

fn Board.collide(edit self, one: Int, other: Int, shooter: Int, edit events: List<Event>) {
  spec are_touching = old @disc(one).touches(@disc(other))
  spec is_one_faster = old (@disc(one).velocity.length() >= @disc(other).velocity.length())
  spec faster = if is_one_faster { one } else { other }
  spec slower = if is_one_faster { other } else { one }
  spec closing = motion.closing_speed(old @disc(faster), old @disc(slower))

  claim if not are_touching { identical(self, old self) and identical(events, old events) }
  claim if are_touching {
    @couplings.bonds == bonds_after_hit(old @couplings, faster, slower, closing, shooter)
      and identical(events.get((old events).size), some(Event.knock(faster, slower, closing)))
  }

  claim extends(events, old events)
  claim is_fair(old self, self, shooter, events, (old events).size)

  // An earlier collision in the same step may have moved these two apart.
  if not @disc(one).touches(@disc(other)) { return }

  is_faster = @disc(one).velocity.length() >= @disc(other).velocity.length()
  (striker, struck) = if is_faster { (one, other) } else { (other, one) }
  speed = @bounce(striker, struck)
  events.push(:knock(striker, struck, speed))

  force: Force = if speed >= breaking_speed { :hard } else { :soft }
  before = copy @couplings.bonds
  formed = @couplings.meet(striker, struck, force, shooter)
  for bond in before {
    if @couplings.bonds.has(bond) { continue }
    events.push(:split(bond, @clasp(bond)))
    @spring(bond, if bond.holds(striker) { striker } else { struck })
  }

  if formed is some(bond) {
    @hold(bond)
    events.push(:coupled(bond, @clasp(bond)))
  }

  prove identical(events[(old events).size], Event.knock(striker, struck, speed))
}

// Returns the speed at which the two pucks met.
fn Board.bounce(edit self, striker: Int, struck: Int) -> F64 {
  claim has_only_moved(old self, self)
  claim identical(result, motion.closing_speed(old @disc(striker), old @disc(struck)))

  var one = @body(striker), other = @body(struck)
  speed = motion.collide(edit one, edit other)
  @put(striker, one)
  @put(struck, other)
  speed
}

fn Board.hold(edit self, bond: Bond) {
  claim has_only_moved(old self, self)

  var head = @disc(bond.head), tail = @disc(bond.tail)
  motion.hold_together(edit head, edit tail)
  @discs[bond.head] = head
  @discs[bond.tail] = tail
}

fn Board.spring(edit self, broken: Bond, hit: Int) {
  claim has_only_moved(old self, self)

  freed = if broken.head == hit { broken.tail } else { broken.head }
  var hit_disc = @disc(hit), freed_disc = @disc(freed)
  motion.spring_apart(edit hit_disc, edit freed_disc)
  @discs[hit] = hit_disc
  @discs[freed] = freed_disc
}

// There's a rail along each side and one behind the players, but none at the far end.
fn Board.keep_within_rails(edit self, puck: Int, edit events: List<Event>) {
  disc = @discs[puck] else return
  (x, y, radius) = (disc.position.x, disc.position.y, disc.radius)
  if y < radius { @rebound(puck, Vector { y: 1.0 }, radius - y, edit events) }
  if y > layout.width - radius {
    @rebound(puck, Vector { y: -1.0 }, y + radius - layout.width, edit events)
  }

  if x < radius { @rebound(puck, Vector { x: 1.0 }, radius - x, edit events) }
}

fn Board.rebound(edit self, puck: Int, inward: Vector, depth: F64, edit events: List<Event>) {
  var body = @body(puck)
  events.push(:rail(puck, body.rebound(inward, depth)))
  @put(puck, body)
}

// A loose puck falls when its center passes the end, and a compound when its clasp does.
fn Board.is_over_the_edge(self, puck: Int) -> Bool {
  claim result == is_past_the_end(self, puck)

  disc = @discs[puck] else return false
  if disc.position.x < layout.length { return false }
  bond = @couplings.bond_of(puck) else return true
  @clasp(bond).x >= layout.length
}

// Takes a puck and its partner off the table, and returns them as they last were.
fn Board.remove(edit self, puck: Int) -> List<(Int, Disc)> {
  claim clears(old self, self, other => other == puck)
  claim result.size >= 1
    and result[0].0 == puck
    and identical(some(result[0].1), (old @discs)[puck])
  claim if old @couplings.partner_of(puck) is some(partner) {
    result.size == 2 and result[1].0 == partner
  }

  var removed: List<(Int, Disc)> = [(puck, @disc(puck))]
  if @couplings.partner_of(puck) is some(partner) {
    removed.push((partner, @disc(partner)))
    @discs[partner] = none
  }

  @discs[puck] = none
  @couplings.release(puck)
  removed
}

fn Board.body(self, puck: Int) -> Body {
  Body { disc: @disc(puck), partner: @couplings.partner_of(puck).map(partner => @disc(partner)) }
}

fn Board.put(edit self, puck: Int, body: Body) {
  proved require body.partner is not none or @couplings.is_loose(puck)

  @discs[puck] = body.disc
  if @couplings.partner_of(puck) is some(partner) { @discs[partner] = body.partner }
}
