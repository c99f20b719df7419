// Chooses a round's words, and who gets each of them.
import random { Rng }
import ./couplings { Couplings }
import ./lexicon { Compound, compounds, is_listed }

pub const opening_count = 4  // These pucks start on the table, so that the first shot has a target.
pub const held_count = 12    // These are shared among the players, evenly for two, three or four.
pub const puck_count = opening_count + held_count

pub data Deal { couplings: Couplings, opening: List<Int>, hands: List<List<Int>> }

pub fn deal(edit rng: Rng, player_count: Int, first_seat: Int) -> Deal {
  pair_count = puck_count / 2
  couplings = Couplings(choose_compounds(edit rng, pair_count))

  // One half of each of the first few compounds starts on the table. Their other halves are handed
  // out first, so that everyone holds a partner for one.
  var opening = List<Int>(), held = List<Int>()
  for pair in 0..pair_count {
    var halves = [pair, pair + pair_count]
    rng.shuffle(edit halves)
    held.push(halves[0])
    if pair < opening_count { opening.push(halves[1]) } else { held.push(halves[1]) }
  }

  var hands = List.filled(player_count, List<Int>())
  for turn, puck in held { hands[(first_seat + turn) % player_count].push(puck) }
  for edit hand in hands { hand.sort_by(puck => couplings.words[puck][..]) }
  Deal { couplings, opening, hands }
}

// Whole compounds are dealt, so every puck has a partner. They're drawn to share no word, and to
// make many other compounds between them, since those are what a player can steal with.
fn choose_compounds(edit rng: Rng, count: Int) -> List<Compound> {
  claim every entry in result { is_listed(entry.head, entry.tail) }

  var chosen = List<Compound>()
  for _ in 0..count {
    index = rng.weighted(weights_after(chosen)) else panic("the list has run out of words")
    chosen.push(compounds[index])
  }

  chosen
}

// How likely each entry in the list is to be drawn next.
fn weights_after(chosen: [Compound]) -> List<F64> {
  taken = Set.of(chosen.map(entry => entry.head) + chosen.map(entry => entry.tail))
  var links = Map<Text, Int>()
  for entry in compounds {
    if taken.has(entry.head) { links.get_or_insert(entry.tail, 0) += 1 }
    if taken.has(entry.tail) { links.get_or_insert(entry.head, 0) += 1 }
  }

  compounds.map(entry => {
    if taken.has(entry.head) or taken.has(entry.tail) { return 0.0 }
    link_count = (links.get(entry.head) else 0) + (links.get(entry.tail) else 0)
    0.02 + F64(min(link_count, 4)).powi(3)
  })
}
