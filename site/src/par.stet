// Finds a daily table's par by playing it. It tries a fixed number of shots, and never looks at the
// clock, so that every device finds the same ones.
import random { Rng }
import ./daily_rules { score, you }
import ./round { Round }
import ./shot { Shot, angle_nearest }
import ./vector { Vector }

pub const highest = 20
pub type Par = Int where 10 <= it <= highest

// A browser plays about a thousand a second.
const tries_per_turn = 28

// Returns shots that play the round to its end, and their score, unless that wouldn't do for a par.
pub fn find(take round: Round, edit rng: Rng) -> (List<Shot>, Par)? {
  var shots = List<Shot>()
  while round.stage == :aiming {
    shot = best_shot(round, edit rng)
    round = after(round, shot)
    shots.push(shot)
  }

  (shots, try Par.of(score(round)))
}

fn after(take round: Round, shot: Shot) -> Round {
  if not round.slide(shot) { panic("a shot was tried that can't be played") }
  _ = round.settle()
  round
}

fn best_shot(round: Round, edit rng: Rng) -> Shot {
  targets = targets_of(round)

  // This one stops short of the red line, so there's always a shot that does no harm.
  var best = Shot { puck: round.hand()[0], power: 1 }, best_score = score(round)
  if targets.is_empty() { return best }
  for _ in 0..tries_per_turn {
    (puck, place) = targets[rng.below(targets.size)]
    shot = Shot { puck, lane: rng.below(101), power: 40 + rng.below(61) }
    aimed = Shot { ..shot, angle: angle_nearest(place - shot.start()) }
    scored = score(after(copy round, aimed))
    if best_score < scored <= highest { (best, best_score) = (aimed, scored) }
  }

  best
}

// A held puck can couple with a partner that isn't yours yet, or hit any compound, to push one of
// yours on or to break one of Webster's.
fn targets_of(round: Round) -> List<(Int, Vector)> {
  board = round.board
  var targets = board.couplings.bonds.map(bond => (round.hand()[0], board.clasp(bond)))
  for puck in round.hand() {
    for partner in board.partners_for(puck) {
      if board.couplings.bond_of(partner)?.owner == you { continue }
      targets.push((puck, board.disc(partner).position))
    }
  }

  targets
}
