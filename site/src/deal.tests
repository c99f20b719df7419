import random
import ./contest { PlayerCount }
import ./lexicon { are_partners }

test "every puck is dealt once, in even hands, and no word comes twice" (
  seed: u32,
  players: PlayerCount,
) {
  var rng = random.new(seed)
  dealt = deal(edit rng, players, Int(seed) % players)
  expect (dealt.opening + dealt.hands.flat_map(hand => hand)).sorted() == List.filled_by(16, i => i)
  expect dealt.opening.size == 4 and dealt.hands.size == players
  expect dealt.hands.all(hand => hand.size * players == 12)
  expect Set.of(dealt.couplings.words).size == 16
}

test "everyone holds a partner for a puck that starts on the table" (
  seed: u32,
  players: PlayerCount,
) {
  var rng = random.new(seed)
  dealt = deal(edit rng, players, Int(seed) % players)
  words = dealt.couplings.words
  for hand in dealt.hands {
    expect hand.any(held => dealt.opening.any(target => are_partners(words[held], words[target])))
  }
}

test "deals are varied, and give the average puck more than two partners" {
  var rng = random.new(1), partners = 0, seen = Set<Text>()
  for _ in 0..100 {
    words = deal(edit rng, 2, 0).couplings.words
    for word in words {
      partners += words.count(other => are_partners(word, other))
      seen.add(word)
    }
  }

  expect partners > 2 * 16 * 100
  expect seen.size > 130
}
