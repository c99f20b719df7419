import random
import ./contest { PlayerCount }
import ./lexicon
import ./motion
import ./shot { Angle, Lane, Power }

fn new_round(seed: Int, players: Int, first_seat: Int) -> Round {
  var rng = random.new(seed)
  Round(edit rng, players, first_seat)
}

test "a round opens with four pucks lying apart, and every puck has a partner in play" {
  players = each(2, 3, 4)
  for seed in 0..8 {
    round = new_round(seed, players, seed % players)
    board = round.board
    opening = List.filled_by(16, puck => puck).filter(puck => board.discs[puck] is not none)
    in_play = opening + round.hands.flat_map(hand => hand)
    expect opening.size == 4 and in_play.sorted() == List.filled_by(16, puck => puck)
    for puck in in_play {
      expect in_play.any(other => lexicon.are_partners(board.word(puck), board.word(other)))
    }

    expect board.is_still()
    for puck in opening {
      expect layout.red_line < board.disc(puck).position.x < layout.length
      expect opening.all(other => other == puck or not board.disc(puck).touches(board.disc(other)))
    }
  }
}

test "turns go round the table until the hands are empty" {
  var round = new_round(1, 3, 2), shooters = List<Int>()
  while round.stage == :aiming {
    shooters.push(round.shooter)
    expect round.slide(Shot { puck: round.hand()[0] })
    _ = round.settle()
  }

  expect shooters == [2, 0, 1, 2, 0, 1, 2, 0, 1, 2, 0, 1]
  expect round.hands.all(hand => hand.is_empty())
}

test "a rival's puck can't be played, and nor can a second one while the first is sliding" {
  var round = new_round(1, 2, 0)
  expect not round.slide(Shot { puck: round.hands[1][0] })
  expect round.slide(Shot { puck: round.hand()[0] })
  expect not round.slide(Shot { puck: round.hand()[0] })
  expect round.hand().size == 5
}

test "a shot moves the played puck from its hand to the launch line, and nothing else" {
  before = new_round(1, 3, 1)
  var round = copy before
  [first, played, ..] = before.hand() else panic("the hand is too small")
  expect round.slide(Shot { puck: played, lane: 10, angle: 0, power: 20 })
  expect round.hands == [before.hands[0], [first] + before.hands[1][2..], before.hands[2]]
  expect round.board.disc(played).position == Vector { x: 170.0, y: 84.0 }
  expect round.board.disc(played).velocity == Vector { x: 470.0 }
  for puck in 0..16 {
    if puck != played { expect round.board.discs[puck] == before.board.discs[puck] }
  }
}

// Looks at a table that has come to rest, as a player would.
fn expect_sound(board: Board) {
  for puck, slot in board.discs {
    disc = slot else continue
    expect disc.position.x >= layout.red_line
    expect disc.radius - 1.0 <= disc.position.y <= layout.width - disc.radius + 1.0
    for other in 0..puck {
      other_disc = board.discs[other] else continue
      gap = (other_disc.position - disc.position).length() - disc.radius - other_disc.radius
      expect gap > -1.0
      if board.couplings.partner_of(puck) == other { expect gap < 0.001 }
      if board.couplings.is_loose(puck) and board.couplings.is_loose(other) and gap <= 0.0 {
        expect not lexicon.are_partners(board.word(puck), board.word(other))
      }
    }
  }

  for bond in board.couplings.bonds { expect board.points(bond) > 0 }
}

fn play_and_check(edit round: Round, shot: Shot) {
  var events = List<Event>()
  expect round.slide(shot)
  for _ in 0..5 * motion.steps_per_second { round.step(edit events) }
  expect round.stage != :sliding
  expect_sound(round.board)
}

test "any shot stops within five seconds, and leaves a sound table" (
  seed: u16,
  players: PlayerCount,
  shots: List<(Lane, Angle, Power)>,
) {
  set_time_limit(120s)
  var round = new_round(seed, players, 0)
  expect_sound(round.board)
  for (lane, angle, power) in shots {
    if round.stage == :over { break }
    play_and_check(edit round, Shot { puck: round.hand()[0], lane, angle, power })
  }
}

test "whole rounds of shots into the crowd leave a sound table" {
  set_time_limit(120s)
  seed = each(0..30)
  var round = new_round(seed, 2, 0), rng = random.new(seed)
  while round.stage == :aiming {
    (lane, angle, power) = (rng.between(0, 100), rng.between(-150, 150), rng.between(15, 100))
    play_and_check(edit round, Shot { puck: round.hand()[0], lane, angle, power })
  }
}
