expect is_listed("sun", "flower") and is_listed("flower", "pot") and is_listed("sun", "light")
expect not is_listed("flower", "sun")
expect are_partners("flower", "sun") and are_partners("sun", "flower")
expect not are_partners("sun", "pot") and not are_partners("sun", "sun")

test "the list has a few hundred entries, and no two are spelled alike" {
  expect 300 <= compounds.size <= 500
  expect Set.of(compounds.map(entry => entry.spelling())).size == compounds.size
}

test "each entry has two different halves, of two to six small letters" {
  for entry in compounds {
    expect entry.head != entry.tail
    expect 2 <= entry.head.size <= 6 and 2 <= entry.tail.size <= 6
    expect entry.spelling().bytes.all(letter => letter is 'a'..='z')
  }
}

test "two words that spell an entry are always its halves" {
  words = Set.of(compounds.map(entry => entry.head) + compounds.map(entry => entry.tail))
  spellings = Set.of(compounds.map(entry => entry.spelling()))
  for head in words {
    for tail in words {
      if spellings.has("{head}{tail}") { expect is_listed(head, tail) }
    }
  }
}

const everyday_words = """
  airman backfield backrest backup bagpipe bandstand bedpan beeline bellboy blackball boardroom
  boardwalk boatman breakdown breakout breakup breakwater cakewalk cardboard chairman cutback
  cutout doorman downplay downwind dropout dustpan fallout fieldwork firearm fireman flyover
  flypaper handout handover handset headlamp headlock headset headway hillside hilltop hookup
  horseman keypad keyword landlady lineup lockdown lockout logbook lookout mailman manhole
  markdown markup milkman millstone nightstand notepaper outdoor outplay outset overcook overhand
  overstep overwork padlock paperback paperwork pipeline postman printout restroom ringside
  seaboard seaman seawater setback setup shellfish songbird songbook standout standpoint standup
  stonewall tailbone tailpipe townhouse township underarm undercut underside underway upset upwind
  walkout walkway waterbed wheelchair workman
  """

test "the list has the everyday compounds that its words make, and not upstand" {
  spellings = compounds.map(entry => entry.spelling())
  everyday = everyday_words.words().list()
  expect everyday.size == 102 and everyday.all(word => spellings.has(word))
  expect spellings.size == 495 and not spellings.has("upstand")
}
