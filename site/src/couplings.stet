// Which pucks are coupled, and whose each compound is. The physics says only that two pucks have
// met and how hard, and this file decides what comes of it.
import json { Json }
import ./lexicon { Compound, are_partners, is_listed }

// A puck is known by its position in the round's words, and a player by their seat.
pub data Bond { head: Int, tail: Int, owner: Int }
pub Bond is Json

pub fn Bond.holds(self, puck: Int) -> Bool { @head == puck or @tail == puck }

pub type Force = soft | hard

pub type Couplings { pub readonly words: List<Text>, pub readonly bonds: List<Bond> }
  // Two pucks couple only if their words make an entry in the list.
  claim every bond in @bonds {
    0 <= bond.head < @words.size
      and 0 <= bond.tail < @words.size
      and bond.head != bond.tail
      and is_listed(@words[bond.head], @words[bond.tail])
  }
  // A puck has at most one partner.
  // allow(slow-guard): a round has 16 pucks
  claim every puck in 0..@words.size { @bonds.count(bond => bond.holds(puck)) <= 1 }
  // This follows from that count, but the prover doesn't see so. It needs this form to show that
  // the first bond found for a puck is its only one, as in `bond_of`.
  // allow(slow-guard): a round has 16 pucks
  claim every one in @bonds {
    every other in @bonds {
      one == other or not (one.holds(other.head) or one.holds(other.tail))
    }
  }
  // Every dealt puck has a possible partner.
  // allow(slow-guard): a round has 16 pucks
  claim every puck in 0..@words.size {
    any other in 0..@words.size { other != puck and are_partners(@words[puck], @words[other]) }
  }

pub Couplings is Json

// The pucks for the head and the tail of the compound at this place, in a deal of `count`.
pub fn halves_at(place: Int, count: Int) -> (Int, Int) { (place, count + place) }

// Makes a loose puck of each half.
pub fn Couplings.new(dealt: [Compound]) -> Couplings {
  proved require every entry in dealt { is_listed(entry.head, entry.tail) }
  claim result.words == dealt.map(entry => entry.head) + dealt.map(entry => entry.tail)
  claim result.dealt() == dealt and result.bonds.is_empty()

  words = dealt.map(entry => entry.head) + dealt.map(entry => entry.tail)
  Couplings { words, bonds: [] }
}

// The compounds that the pucks were dealt from, in the order of the deal.
pub fn Couplings.dealt(self) -> List<Compound> {
  count = @words.size / 2
  List.filled_by(count, place => {
    (head, tail) = halves_at(place, count)
    Compound { head: @words[head], tail: @words[tail] }
  })
}

pub fn Couplings.is_loose(self, puck: Int) -> Bool {
  claim result == every bond in @bonds { bond.head != puck and bond.tail != puck }

  not @bonds.any(bond => bond.holds(puck))
}

pub fn Couplings.bond_of(self, puck: Int) -> Bond? {
  claim if result is some(bond) { @bonds.has(bond) and bond.holds(puck) } else { @is_loose(puck) }
  claim every bond in @bonds {
    if bond.holds(puck) { result == bond }
  }

  @bonds.first_where(bond => bond.holds(puck))
}

pub fn Couplings.partner_of(self, puck: Int) -> Int? {
  claim (result is none) == @is_loose(puck)
  claim every bond in @bonds {
    if bond.head == puck { result == bond.tail } else if bond.tail == puck { result == bond.head }
  }

  bond = try @bond_of(puck)
  if bond.head == puck { bond.tail } else { bond.head }
}

pub fn Couplings.spelling(self, bond: Bond) -> Text { "{@words[bond.head]}{@words[bond.tail]}" }

// Breaks the coupling that the puck is in, if it's in one.
pub fn Couplings.release(edit self, puck: Int) {
  claim @words == old @words
  claim @bonds == (old @bonds).filter(bond => not bond.holds(puck))

  @bonds.retain(bond => not bond.holds(puck))
}

// One puck runs into another during the shooter's turn. Returns the bond that they form, if any.
pub fn Couplings.meet(edit self, striker: Int, struck: Int, force: Force, shooter: Int) -> Bond? {
  require 0 <= striker < @words.size, 0 <= struck < @words.size, striker != struck
  spec kept =
    (old @bonds).filter(bond => force == :soft or not (bond.holds(striker) or bond.holds(struck)))
  spec are_free = force == :hard or (old @is_loose(striker) and old @is_loose(struck))

  claim @words == old @words
  claim (result is not none) == (are_free and are_partners(@words[striker], @words[struck]))
  claim if result is some(bond) { @bonds == kept + [bond] } else { @bonds == kept }
  claim if result is some(bond) {
    bond.holds(striker) and bond.holds(struck) and bond.owner == shooter
  }

  // Where both orders are listed, as with houseboat and boathouse, the striker leads.
  claim if result is some(bond) {
    (bond.head == striker) == is_listed(@words[striker], @words[struck])
  }

  // Nobody loses a compound to a gentle touch, or to a hit on other pucks.
  claim every bond in old @bonds {
    @bonds.has(bond) or (force == :hard and (bond.holds(striker) or bond.holds(struck)))
  }

  if force == :hard {
    @bonds.retain(bond => not (bond.holds(striker) or bond.holds(struck)))
  }

  if not @is_loose(striker) or not @is_loose(struck) { return none }

  bond = if is_listed(@words[striker], @words[struck]) {
    Bond { head: striker, tail: struck, owner: shooter }
  } else if is_listed(@words[struck], @words[striker]) {
    Bond { head: struck, tail: striker, owner: shooter }
  } else {
    return none
  }

  @bonds.push(bond)
  bond
}
