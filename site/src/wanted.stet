// The compound that a round invites its players to add to the word book. It's kept beside the
// round and not in it, so it can't affect play.
import json { Json }
import ./board { Event }
import ./couplings { Bond, Couplings }
import ./lexicon { Compound, compounds, is_listed }

pub type Wanted { head: Text, tail: Text, pub readonly is_found: Bool = false }
  claim is_listed(@head, @tail)

pub Wanted is Json

pub fn Wanted.entry(self) -> Compound { Compound { head: @head, tail: @tail } }

// The word book's counts, by spelling.
pub type Counts = Map<Text, Int>

// The entries that the word book hasn't counted.
pub fn lacking(counts: Counts) -> List<Compound> {
  claim every entry: Compound {
    result.has(entry) == (compounds.has(entry) and (counts.get(entry.spelling()) else 0) <= 0)
  }

  compounds.filter(entry => (counts.get(entry.spelling()) else 0) <= 0)
}

pub spec fn is_complete(counts: Counts) -> Bool {
  every entry in compounds { (counts.get(entry.spelling()) else 0) > 0 }
}

// Whether this is a right choice for a round that begins with these words and these counts.
pub spec fn is_well_chosen(chosen: Wanted?, words: [Text], counts: Counts) -> Bool {
  if chosen is some(wanted) {
    not wanted.is_found and would_do(wanted.entry(), words, counts)
  } else {
    every entry in compounds { not would_do(entry, words, counts) }
  }
}

spec fn would_do(entry: Compound, words: [Text], counts: Counts) -> Bool {
  words.has(entry.head) and words.has(entry.tail) and (counts.get(entry.spelling()) else 0) <= 0
}

pub fn choose(couplings: Couplings, counts: Counts) -> Wanted? {
  claim is_well_chosen(result, couplings.words, counts)

  // A compound that's dealt in is dealt first, and is always the one that's wanted.
  claim if couplings.dealt().first() is some(first) and lacking(counts).has(first) {
    result?.entry() == first
  }

  words = couplings.words
  candidates = lacking(counts).filter(entry => entry.is_among(words))

  // One that was dealt whole is best, since it has a half in a hand. Ties go by the order of the
  // deal, which is random.
  best = couplings.dealt().first_where(entry => candidates.has(entry))
    else try candidates.min_by(entry => puck_for(entry.head, words))
  Wanted { head: best.head, tail: best.tail }
}

fn puck_for(word: Text, words: [Text]) -> Int {
  words.find(word) else panic("the word isn't in the round")
}

pub spec fn is_formed(entry: Compound, words: [Text], events: [Event]) -> Bool {
  any event in events {
    event is :coupled(bond, _)
      and words.get(bond.head) == entry.head
      and words.get(bond.tail) == entry.tail
  }
}

// Takes note of a person's shot, in a round that has these words.
pub fn Wanted.watch(edit self, words: [Text], events: [Event]) {
  claim @entry() == old @entry()
  claim @is_found == (old @is_found or is_formed(@entry(), words, events))

  if events.any(event => event is :coupled(bond, _) and @is_made_by(bond, words)) {
    @is_found = true
  }
}

fn Wanted.is_made_by(self, bond: Bond, words: [Text]) -> Bool {
  words[bond.head] == @head and words[bond.tail] == @tail
}
