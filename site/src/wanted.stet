// The compound that a round invites its players to add to the word book. It's kept beside the
// round and not in it, so it can't affect play.
import json { Json }
import ./board { Event }
import ./couplings { Bond }
import ./lexicon { Compound, compounds, is_listed }

pub type Wanted { head: Text, tail: Text, pub readonly is_found: Bool = false }
  claim is_listed(@head, @tail)

pub Wanted is Json

pub fn Wanted.entry(self) -> Compound { Compound { head: @head, tail: @tail } }

// The word book's counts, by spelling.
pub type Counts = Map<Text, Int>

// The entries that the word book hasn't counted.
pub fn lacking(counts: Counts) -> List<Compound> {
  claim every entry: Compound {
    result.has(entry) == (compounds.has(entry) and (counts.get(entry.spelling()) else 0) <= 0)
  }

  compounds.filter(entry => (counts.get(entry.spelling()) else 0) <= 0)
}

pub spec fn is_complete(counts: Counts) -> Bool {
  every entry in compounds { (counts.get(entry.spelling()) else 0) > 0 }
}

// Whether this is a right choice for a round that begins with these words and these counts.
pub spec fn is_well_chosen(chosen: Wanted?, words: [Text], counts: Counts) -> Bool {
  if chosen is some(wanted) {
    not wanted.is_found and would_do(wanted.entry(), words, counts)
  } else {
    every entry in compounds { not would_do(entry, words, counts) }
  }
}

spec fn would_do(entry: Compound, words: [Text], counts: Counts) -> Bool {
  words.has(entry.head) and words.has(entry.tail) and (counts.get(entry.spelling()) else 0) <= 0
}

pub fn choose(words: [Text], counts: Counts) -> Wanted? {
  claim is_well_chosen(result, words, counts)

  // A compound that's dealt in is dealt first, and is always the one that's wanted.
  claim if words.size == 16 {
    first = Compound { head: words[0], tail: words[8] }
    if lacking(counts).has(first) { result?.entry() == first }
  }

  candidates = lacking(counts).filter(entry => entry.is_among(words))
  best = try candidates.min_by(entry => rank(entry, words))
  Wanted { head: best.head, tail: best.tail }
}

// The compounds that were dealt whole come first, and in the order of the deal, which is random.
// Each has a half in a hand, and their tails are the second half of the words.
fn rank(entry: Compound, words: [Text]) -> (Bool, Int) {
  head = words.find(entry.head) else panic("the word isn't in the round")
  (words.get(head + words.size / 2) != entry.tail, head)
}

pub spec fn is_formed(entry: Compound, words: [Text], events: [Event]) -> Bool {
  any event in events {
    event is :coupled(bond, _)
      and words.get(bond.head) == entry.head
      and words.get(bond.tail) == entry.tail
  }
}

// Takes note of a person's shot, in a round that has these words.
pub fn Wanted.watch(edit self, words: [Text], events: [Event]) {
  claim @entry() == old @entry()
  claim @is_found == (old @is_found or is_formed(@entry(), words, events))

  if events.any(event => event is :coupled(bond, _) and @is_made_by(bond, words)) {
    @is_found = true
  }
}

fn Wanted.is_made_by(self, bond: Bond, words: [Text]) -> Bool {
  words[bond.head] == @head and words[bond.tail] == @tail
}
