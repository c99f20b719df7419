// Chooses a round's words, and who gets each of them.
import random { Rng }
import ./couplings { Couplings, halves_at }
import ./lexicon { Compound, compounds, is_listed }

pub const opening_count = 4  // These pucks start on the table, so that the first shot has a target.
pub const held_count = 12    // These are shared among the players, evenly for two, three or four.
pub const puck_count = opening_count + held_count

const pair_count = puck_count / 2

pub data Deal { couplings: Couplings, opening: List<Int>, hands: List<List<Int>> }

// Asks for one of these compounds to be dealt in. It's dealt first, with its first half in the
// holder's hand and its second on the table.
pub data Request { choices: List<Compound>, holder: Int } where not choices.is_empty()

pub spec fn times_held(hands: [List<Int>], puck: Int) -> Int {
  hands.sum(hand => hand.count(held => held == puck))
}

spec fn times_dealt(puck: Int) -> Int {
  if 0 <= puck < puck_count { 1 } else { 0 }
}

pub fn deal(edit rng: Rng, player_count: Int, first_seat: Int, request: Request? = none) -> Deal {
  require 2 <= player_count <= 4, 0 <= first_seat < player_count
  require if request is some(asked) { 0 <= asked.holder < player_count }

  claim if request is some(asked) {
    (head, tail) = halves_at(0, pair_count)
    result.couplings.dealt().first() is some(first)
      and asked.choices.has(first)
      and result.hands[asked.holder].has(head)
      and result.opening.has(tail)
  }

  claim every hand in result.hands { hand.size * player_count == held_count }
  claim result.couplings.words.size == puck_count and result.couplings.bonds.is_empty()
  claim result.opening.size == opening_count and result.hands.size == player_count

  // Each puck is dealt once. None is left in the box, so each one's partner is really in the round.
  claim every puck: Int {
    result.opening.count_of(puck) + times_held(result.hands, puck) == times_dealt(puck)
  }

  couplings = Couplings(choose_compounds(edit rng, pair_count, request))
  (opening, held) = set_aside_opening(edit rng, is_first_in_order: request is not none)

  // The seat that shoots first is served first, unless another is to hold the first puck.
  first_served = request?.holder else first_seat
  hands = alphabetized(share_out(held, player_count, first_served), couplings.words)
  Deal { opening, hands, couplings }
}

fn alphabetized(take hands: List<List<Int>>, words: [Text]) -> List<List<Int>> {
  claim result.size == (old hands).size
  claim every seat, hand in result { is_permutation(hand, (old hands)[seat]) }
  claim every puck: Int { times_held(result, puck) == times_held(old hands, puck) }

  for edit hand in hands { hand.sort_by(puck => words[puck][..]) }
  hands
}

// One half of each of the first few compounds starts on the table. Their other halves come first
// among the held pucks, so that everyone gets a partner for one.
fn set_aside_opening(edit rng: Rng, is_first_in_order: Bool) -> (List<Int>, List<Int>) {
  claim if is_first_in_order { (result.1[0], result.0[0]) == halves_at(0, pair_count) }
  claim result.0.size == opening_count and result.1.size == held_count
  claim every puck: Int {
    result.0.count_of(puck) + result.1.count_of(puck) == times_dealt(puck)
  }

  var opening = List<Int>(), held = List<Int>()
  for pair in 0..pair_count {
    invariant opening.size == min(pair, opening_count) and opening.size + held.size == 2 * pair
    invariant every puck: Int {
      opening.count_of(puck) + held.count_of(puck)
        == if 0 <= puck < pair or pair_count <= puck < pair_count + pair { 1 } else { 0 }
    }

    (head, tail) = halves_at(pair, pair_count)
    var halves = [head, tail]
    if pair > 0 or not is_first_in_order { rng.shuffle(edit halves) }
    held.push(halves[0])
    if pair < opening_count { opening.push(halves[1]) } else { held.push(halves[1]) }
  }

  (opening, held)
}

fn share_out(pucks: [Int], player_count: Int, first_served: Int) -> List<List<Int>> {
  require 2 <= player_count <= 4, 0 <= first_served < player_count, pucks.size == held_count
  claim result.size == player_count and result[first_served].has(pucks[0])
  claim every hand in result { hand.size * player_count == held_count }
  claim every puck: Int { times_held(result, puck) == pucks.count_of(puck) }

  var hands = List.filled(player_count, List<Int>())
  for turn, puck in pucks {
    invariant if turn > 0 { hands[first_served].has(pucks[0]) }
    invariant every seat, hand in hands {
      hand.size
        == (first_served + turn) / player_count
          + Int(seat < (first_served + turn) % player_count)
          - Int(seat < first_served)
    }

    hands[(first_served + turn) % player_count].push(puck)
  }

  hands
}

// Whole compounds are dealt, so every puck has a partner. They're drawn to share no word, and to
// make many other compounds between them, since those are what a player can steal with.
fn choose_compounds(edit rng: Rng, count: Int, request: Request?) -> List<Compound> {
  require count >= 1
  claim result.size == count
  claim if request is some(asked) { asked.choices.has(result[0]) }
  claim every entry in result { is_listed(entry.head, entry.tail) }

  var chosen = List<Compound>()
  if request is some(asked) {
    entry = asked.choices[rng.below(asked.choices.size)]
    if not is_listed(entry.head, entry.tail) { panic("only an entry can be dealt in") }
    chosen.push(entry)
  }

  for _ in chosen.size..count {
    index = rng.weighted(weights_after(chosen)) else panic("the list has run out of words")
    chosen.push(compounds[index])
  }

  chosen
}

// How likely each entry in the list is to be drawn next.
fn weights_after(chosen: [Compound]) -> List<F64> {
  taken = Set.of(chosen.map(entry => entry.head) + chosen.map(entry => entry.tail))
  var links = Map<Text, Int>()
  for entry in compounds {
    if taken.has(entry.head) { links.get_or_insert(entry.tail, 0) += 1 }
    if taken.has(entry.tail) { links.get_or_insert(entry.head, 0) += 1 }
  }

  compounds.map(entry => {
    if taken.has(entry.head) or taken.has(entry.tail) { return 0.0 }
    link_count = (links.get(entry.head) else 0) + (links.get(entry.tail) else 0)
    0.02 + F64(min(link_count, 4)).powi(3)
  })
}
