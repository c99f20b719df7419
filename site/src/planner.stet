// How the computer picks a shot. It tries likely ones on a copy of the round, keeps the best, and
// then plays that with an unsteady hand.
import random { Rng }
import ./round { Round }
import ./shot { Shot, angle_nearest, widest_angle }
import ./vector { Vector }

// The wobbles are typical errors, in tenths of a degree and in points of power.
pub table Skill | tries: Int | angle_wobble: F64 | power_wobble: F64 {
  easy          | 5          | 32.0              | 14.0
  fair          | 16         | 16.0              | 8.0
  sharp         | 120        | 4.0               | 2.0
}

pub type Planner {
  round: Round,
  skill: Skill,
  rng: Rng,
  tries: Int = 0,
  best: Shot,
  best_worth: F64 = F64.min_value(),
}

pub fn Planner.new(take round: Round, skill: Skill, seed: Int) -> Planner {
  require round.stage == :aiming

  Planner { best: Shot { puck: round.hand()[0] }, round, skill, rng: random.new(seed) }
}

pub fn Planner.is_done(self) -> Bool { @tries >= @skill.tries }

// The work comes a shot at a time, so that the page can stay responsive in between.
pub fn Planner.try_a_shot(edit self) {
  @tries += 1
  shot = likely_shot(@round, edit @rng)
  var worth = worth_of(@round, shot)
  if worth <= @best_worth { return }

  // A fluke is no use to an unsteady hand, so a promising shot has to survive some slips.
  for _ in 0..2 {
    worth += worth_of(copy @round, wobbled(shot, @skill, edit @rng))
  }

  if worth / 3.0 > @best_worth { (@best, @best_worth) = (shot, worth / 3.0) }
}

pub fn Planner.play(edit self) -> Shot { wobbled(@best, @skill, edit @rng) }

fn wobbled(shot: Shot, skill: Skill, edit rng: Rng) -> Shot {
  angle = F64(shot.angle) + skill.angle_wobble * rng.normal()
  power = F64(shot.power) + skill.power_wobble * rng.normal()
  Shot {
    ..shot,
    angle: angle.round().to_int_clamped(-widest_angle, widest_angle),
    power: power.round().to_int_clamped(1, 100),
  }
}

// Mostly it aims at a partner. Otherwise it aims at any puck, which may push a compound of its own
// along, or break a rival's.
fn likely_shot(round: Round, edit rng: Rng) -> Shot {
  pairings =
    round.hand().flat_map(puck => round.board.partners_for(puck).map(target => (puck, target)))
  if rng.chance(0.7) and rng.choice(pairings) is some((puck, target)) {
    return shot_toward(puck, round.board.disc(target).position, edit rng)
  }

  puck = round.hand()[rng.below(round.hand().size)]
  places = round.board.discs.filter_map(disc => disc?.position)
  shot_toward(puck, rng.choice(places) else Vector { x: 600.0, y: 240.0 }, edit rng)
}

fn shot_toward(puck: Int, target: Vector, edit rng: Rng) -> Shot {
  shot = Shot { puck, lane: rng.between(0, 100), power: rng.between(30, 100) }
  off_center = Vector { y: 16.0 * rng.normal() }
  Shot { ..shot, angle: angle_nearest(target + off_center - shot.start()) }
}

// How much the shooter would like the table after this shot. It would rather make words than spoil
// them, and rather keep pucks in play, since that makes for a better game.
fn worth_of(take round: Round, shot: Shot) -> F64 {
  seat = round.shooter
  if not round.slide(shot) { panic("the planner chose a shot that can't be played") }
  _ = round.settle()
  rivals = round.board.couplings.bonds.filter(bond => bond.owner != seat)
  rival_points = rivals.sum(bond => round.board.points(bond))
  in_play = round.board.discs.count(disc => disc is not none)
  F64(round.points(seat)) - 0.6 * F64(rival_points) + 0.2 * F64(in_play)
}
