import random
import ./daily_rules { you }
import ./lexicon { are_partners, is_listed }
import ./shot { Shot }

test "a table has all that the rules ask of it" (seed: Int) {
  var rng = random.new(seed)
  expect_fit(deal(edit rng))
}

pub fn expect_fit(round: Round) {
  (board, hand) = (round.board, round.hand())
  (words, bonds) = (board.couplings.words, board.couplings.bonds)
  out = List.filled_by(16, puck => puck).filter(puck => board.discs[puck] is not none)
  expect words.size == 16 and Set.of(words).size == 16
  expect round.hands.size == 1 and hand.size == 8 and round.stage == :aiming
  expect (out + hand).sorted() == List.filled_by(16, puck => puck)
  expect hand.map(puck => words[puck]) == hand.map(puck => words[puck]).sorted()
  expect bonds.size == 2 and out.count(puck => board.couplings.is_loose(puck)) == 4
  for bond in bonds {
    expect bond.owner == 1 and is_listed(words[bond.head], words[bond.tail])
    expect board.points(bond) >= 2
  }

  expect board.is_still()
  for puck in out {
    disc = board.disc(puck)
    expect hand.any(held => are_partners(words[held], words[puck]))
    expect 400.0 + disc.radius <= disc.position.x < 1080.0
    expect disc.radius < disc.position.y < 480.0 - disc.radius
    for other in out.filter(other => other != puck) {
      other_disc = board.disc(other)
      apart = (other_disc.position - disc.position).length() - disc.radius - other_disc.radius
      expect if board.couplings.partner_of(puck) == other {
        apart.abs() < 0.001
      } else {
        apart > 1.0
      }
    }
  }
}

test "Webster never gets a turn, and shots that fall short leave his compounds as they were" {
  var rng = random.new(each(0..10)), round = deal(edit rng)
  (bonds, points) = (copy round.board.couplings.bonds, round.points(webster))
  for _ in 0..8 {
    expect round.shooter == you and round.slide(Shot { puck: round.hand()[0], power: 1 })
    _ = round.settle()
  }

  expect round.stage == :over and round.board.couplings.bonds == bonds
  expect round.points(you) == 0 and round.points(webster) == points
}
