expect is_listed("sun", "flower") and is_listed("flower", "pot") and is_listed("sun", "light")
expect not is_listed("flower", "sun")
expect are_partners("flower", "sun") and are_partners("sun", "flower")
expect not are_partners("sun", "pot") and not are_partners("sun", "sun")

test "the list has a few hundred entries, and no two are spelled alike" {
  expect 300 <= compounds.size <= 500
  expect Set.of(compounds.map(entry => entry.spelling())).size == compounds.size
}

test "each entry has two different halves, of two to six small letters" {
  for entry in compounds {
    expect entry.head != entry.tail
    expect 2 <= entry.head.size <= 6 and 2 <= entry.tail.size <= 6
    expect entry.spelling().bytes.all(letter => letter is 'a'..='z')
  }
}

test "two words that spell an entry are always its halves" {
  words = Set.of(compounds.map(entry => entry.head) + compounds.map(entry => entry.tail))
  spellings = Set.of(compounds.map(entry => entry.spelling()))
  for head in words {
    for tail in words {
      if spellings.has("{head}{tail}") { expect is_listed(head, tail) }
    }
  }
}
