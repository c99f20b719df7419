// Which words make a compound.
import ./word_list

pub data Compound { head: Text, tail: Text }

pub const compounds: List<Compound> = word_list.text.lines().flat_map(read_line)

fn read_line(line: Str) -> List<Compound> {
  (head, some(tails)) = line.cut(':') else panic("a line of the word list has no colon")
  tails.words().list().map(tail => Compound { head, tail })
}

pub fn Compound.spelling(self) -> Text { "{@head}{@tail}" }

pub fn Compound.is_among(self, words: [Text]) -> Bool { words.has(@head) and words.has(@tail) }

// Whether these halves are an entry, in this order.
pub fn is_listed(head: Str, tail: Str) -> Bool {
  claim result == compounds.has(Compound { head, tail })

  compounds.any(entry => entry.head == head and entry.tail == tail)
}

// Whether two words are an entry, in either order.
pub fn are_partners(one: Str, other: Str) -> Bool {
  claim result
    == (compounds.has(Compound { head: one, tail: other })
      or compounds.has(Compound { head: other, tail: one }))

  is_listed(one, other) or is_listed(other, one)
}
