// What may happen to pucks and compounds while a shot plays out. The claims on a step use these,
// and the game never runs them. They spell out the table's limits, so that they don't follow a slip
// in the constants that the code uses.
import ./board { Board, Event }
import ./couplings { Bond }
import ./lexicon
import ./motion { Disc }

// Every change from one table to the other has its cause among the events, from that position on.
pub spec fn is_fair(before: Board, after: Board, shooter: Int, events: [Event], from: Int) -> Bool {
  after.couplings.words == before.couplings.words
    and forms_fairly(before, after, shooter, events, from)
    and explains_losses(before, after, events, from)
}

pub spec fn explains_losses(before: Board, after: Board, events: [Event], from: Int) -> Bool {
  ends_fairly(before, after, events, from) and loses_fairly(before, after, events, from)
}

// A compound stays its owner's, unless a puck hits it hard or it goes out of bounds.
spec fn ends_fairly(before: Board, after: Board, events: [Event], from: Int) -> Bool {
  every bond in before.couplings.bonds {
    after.couplings.bonds.has(bond)
      or (any at in from..events.size { is_hard_hit(events[at], bond) })
      or (after.discs.get(bond.head) is some(none)
        and after.discs.get(bond.tail) is some(none)
        and any at in from..events.size { is_exit(events[at], bond) })
  }
}

// A new compound is the shooter's, and its halves have just met.
spec fn forms_fairly(
  before: Board,
  after: Board,
  shooter: Int,
  events: [Event],
  from: Int,
) -> Bool {
  every bond in after.couplings.bonds {
    before.couplings.bonds.has(bond)
      or (bond.owner == shooter and any at in from..events.size { is_meeting(events[at], bond) })
  }
}

// No puck appears, and none leaves unless it falls or is swept, because it or a partner is out.
spec fn loses_fairly(before: Board, after: Board, events: [Event], from: Int) -> Bool {
  every puck in 0..before.discs.size {
    if before.discs[puck] is none {
      after.discs.get(puck) is some(none)
    } else {
      after.discs.get(puck) is some(some(_))
        or ((any at in from..events.size { is_loss(events[at], puck) })
          and any at in from..events.size { takes_out(events[at], before.couplings.words, puck) })
    }
  }
}

spec fn is_hard_hit(event: Event, bond: Bond) -> Bool {
  event is :knock(striker, struck, speed)
    and speed >= 700.0
    and (bond.holds(striker) or bond.holds(struck))
}

spec fn is_meeting(event: Event, bond: Bond) -> Bool {
  event is :knock(striker, struck, _) and bond.holds(striker) and bond.holds(struck)
}

// The puck that the event shows to be out of bounds, if any.
spec fn out_of_bounds(event: Event) -> Int? {
  match event {
    :fell(puck, disc) if not (disc.position.x < 1080.0) => puck
    :swept(puck, disc) if not (disc.position.x >= 270.0) => puck
    else => none
  }
}

spec fn is_exit(event: Event, bond: Bond) -> Bool {
  out_of_bounds(event) is some(out) and bond.holds(out)
}

spec fn takes_out(event: Event, words: [Text], puck: Int) -> Bool {
  out_of_bounds(event) is some(out)
    and 0 <= out < words.size
    and (out == puck or lexicon.are_partners(words[out], words[puck]))
}

spec fn is_loss(event: Event, puck: Int) -> Bool {
  match event {
    :fell(lost, _) | :swept(lost, _) => lost == puck
    else => false
  }
}

// The harm that a player fears: a puck of theirs is loose, or a rival's, and nothing hit it hard.
pub spec fn is_robbed(before: Board, after: Board, events: [Event], from: Int) -> Bool {
  any bond in before.couplings.bonds {
    not after.couplings.bonds.has(bond)
      and (after.discs[bond.head] is not none or after.discs[bond.tail] is not none)
      and every at in from..events.size { not is_hard_hit(events[at], bond) }
  }
}

// Events are only ever added.
pub spec fn extends(events: [Event], earlier: [Event]) -> Bool {
  events.size >= earlier.size and every at in 0..earlier.size { identical(events[at], earlier[at]) }
}

// The pucks that are out have gone, each with its partner, and the rest is just as it was.
pub spec fn clears(before: Board, after: Board, is_out: fn(Int) -> Bool) -> Bool {
  after.couplings.words == before.couplings.words
    and (every bond in after.couplings.bonds { before.couplings.bonds.has(bond) })
    and (every bond in before.couplings.bonds {
      after.couplings.bonds.has(bond) == not (is_out(bond.head) or is_out(bond.tail))
    })
    and every puck in 0..before.discs.size {
      if is_out(puck) or (before.couplings.partner_of(puck) is some(partner) and is_out(partner)) {
        after.discs[puck] is none
      } else {
        identical(after.discs[puck], before.discs[puck])
      }
    }
}

// How far down the table a compound's clasp is. It's on the head's edge, facing the tail.
pub spec fn clasp_distance(head: Disc, tail: Disc) -> F64 {
  (ahead, aside) = (tail.position.x - head.position.x, tail.position.y - head.position.y)
  apart = (ahead * ahead + aside * aside).sqrt()
  head.position.x + (if apart == 0.0 { 1.0 } else { ahead / apart }) * head.radius
}

pub spec fn is_past_the_end(board: Board, puck: Int) -> Bool {
  board.discs.get(puck) is some(some(disc))
    and not (disc.position.x < 1080.0)
    and if board.couplings.bond_of(puck) is some(bond) {
      clasp_distance(board.disc(bond.head), board.disc(bond.tail)) >= 1080.0
    }
}

pub spec fn is_short(board: Board, puck: Int) -> Bool {
  board.discs.get(puck) is some(some(disc)) and not (disc.position.x >= 270.0)
}

// Things may have moved, but the same pucks are on the table, in the same compounds.
pub spec fn has_only_moved(before: Board, after: Board) -> Bool {
  after.couplings == before.couplings and every puck in 0..before.discs.size {
    (after.discs[puck] is none) == (before.discs[puck] is none)
  }
}
