// Sets out a daily table. It's dealt as eight compounds, with one half of each on the table and the
// other in the hand.
import random { Rng }
import ./board { Board }
import ./couplings { Couplings, halves_at }
import ./daily_rules { shot_count, webster }
import ./layout
import ./lexicon { Compound, compounds, is_listed }
import ./motion { Disc }
import ./round { Round }
import ./vector { Vector }

const gap = 24.0  // Pucks start at least this far from each other, and from the rails.

// A compound, and the half of it that starts on the table.
data Pairing { entry: Compound, on_table: Text }

spec fn are_listed(pairings: [Pairing]) -> Bool {
  every pairing in pairings { is_listed(pairing.entry.head, pairing.entry.tail) }
}

pub fn deal(edit rng: Rng) -> Round {
  claim result.hands.size == 1 and result.idle_seats == 1 and result.stage == :aiming
  claim result.board.couplings.words.size == 16 and result.hands[0].size == 8
  claim result.board.couplings.bonds.size == 2
  claim every bond in result.board.couplings.bonds { bond.owner == 1 }

  pairings = choose_words(edit rng)
  var board = Board(Couplings(pairings.map(pairing => pairing.entry)))
  var targets = List<Int>(), hand = List<Int>()
  for place, pairing in pairings {
    (head, tail) = halves_at(place, pairings.size)
    is_head_out = pairing.on_table == pairing.entry.head
    targets.push(if is_head_out { head } else { tail })
    hand.push(if is_head_out { tail } else { head })
  }

  place_compound(edit board, targets[0], targets[1], edit rng)
  place_compound(edit board, targets[2], targets[3], edit rng)
  for puck in targets[4..] { place_loose(edit board, puck, edit rng) }
  hand.sort_by(puck => board.word(puck))
  Round.solo(board, hand)
}

// The first four put the halves of Webster's compounds on the table, each head before its tail.
fn choose_words(edit rng: Rng) -> List<Pairing> {
  claim result.size == 8 and are_listed(result)

  var chosen = List<Pairing>()
  while chosen.size < 4 {
    websters = draw(edit rng, chosen) else panic("the list has run out of words")
    if pair_halves(websters, chosen, edit rng) is some(pairings) { chosen.extend(pairings) }
  }

  while chosen.size < shot_count {
    entry = draw(edit rng, chosen) else panic("the list has run out of words")
    chosen.push(Pairing {
      on_table: if rng.below(2) == 0 { entry.head } else { entry.tail },
      entry,
    })
  }

  chosen
}

// Finds another partner for each half, or gives none if one has no other left.
fn pair_halves(websters: Compound, chosen: [Pairing], edit rng: Rng) -> List<Pairing>? {
  claim if result is some(found) { found.size == 2 and are_listed(found) }

  var pairings = List<Pairing>()
  for half in [websters.head, websters.tail] {
    taken = words_of(chosen) + words_of(pairings) + [websters.head, websters.tail]
    entry = try draw_where(edit rng, other => {
      (other.head == half and not taken.has(other.tail))
        or (other.tail == half and not taken.has(other.head))
    })

    pairings.push(Pairing { entry, on_table: half })
  }

  pairings
}

fn words_of(chosen: [Pairing]) -> List<Text> {
  chosen.map(pairing => pairing.entry.head) + chosen.map(pairing => pairing.entry.tail)
}

fn draw(edit rng: Rng, chosen: [Pairing]) -> Compound? {
  taken = Set.of(words_of(chosen))
  draw_where(edit rng, entry => not taken.has(entry.head) and not taken.has(entry.tail))
}

fn draw_where(edit rng: Rng, is_allowed: fn(Compound) -> Bool) -> Compound? {
  claim if result is some(entry) { is_listed(entry.head, entry.tail) }

  var weights = List<F64>()
  for index, entry in compounds {
    weights.push(if is_allowed(entry) { entry_weights[index] } else { 0.0 })
  }

  compounds[try rng.weighted(weights)]
}

const entry_weights: List<F64> = evened_weights()

// Drawn evenly, the entries would bring "out" most days. So each is scaled down by how much weight
// its halves have in all, a few times over, until no word has much more than the others.
fn evened_weights() -> List<F64> {
  var weights = List.filled(compounds.size, 1.0)
  for _ in 0..10 {
    var totals = Map<Text, F64>()
    for index, entry in compounds {
      for half in [entry.head, entry.tail] { totals.get_or_insert(half, 0.0) += weights[index] }
    }

    for index, entry in compounds {
      weights[index] /= (totals[entry.head] * totals[entry.tail]).sqrt()
    }
  }

  weights
}

// Its clasp goes in the zone that's worth 2 or the one that's worth 3.
fn place_compound(edit board: Board, head: Int, tail: Int, edit rng: Rng) {
  claim board.couplings.words == (old board).couplings.words
  claim board.couplings.bonds.size == (old board).couplings.bonds.size + 1
  claim every bond in board.couplings.bonds {
    bond.owner == 1 or (old board).couplings.bonds.has(bond)
  }

  (head_radius, tail_radius) = (radius_of(board, head), radius_of(board, tail))
  loop {
    clasp = spot_between(layout.Zone.middle.start + 20.0, layout.Zone.far.end - 60.0, edit rng)
    axis = Vector.from_degrees(360.0 * rng.float())
    (head_at, tail_at) = (clasp - axis * head_radius, clasp + axis * tail_radius)
    if has_room(board, head, head_at) and has_room(board, tail, tail_at) {
      board.place(head, head_at)
      board.place(tail, tail_at)
      board.couple(head, tail, webster)
      return
    }
  }
}

fn place_loose(edit board: Board, puck: Int, edit rng: Rng) {
  claim board.couplings == (old board).couplings

  loop {
    spot = spot_between(400.0 + layout.largest_radius, layout.Zone.far.end, edit rng)
    if has_room(board, puck, spot) {
      board.place(puck, spot)
      return
    }
  }
}

fn spot_between(near: F64, far: F64, edit rng: Rng) -> Vector {
  Vector { x: near + (far - near) * rng.float(), y: layout.width * rng.float() }
}

fn radius_of(board: Board, puck: Int) -> F64 { layout.radius_for(board.word(puck)) }

fn has_room(board: Board, puck: Int, position: Vector) -> Bool {
  room = Disc { position, radius: radius_of(board, puck) + gap }
  room.radius <= position.y <= layout.width - room.radius
    and not board.discs.any(slot => slot is some(disc) and disc.touches(room))
}
