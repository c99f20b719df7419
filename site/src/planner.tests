fn planned(round: Round, skill: Skill, seed: Int) -> Shot {
  var planner = Planner(round, skill, seed)
  while not planner.is_done() { planner.try_a_shot() }
  planner.play()
}

// Each seat's points over several rounds, in which they take turns to go first.
fn totals(skills: [Skill], rounds: Int) -> List<Int> {
  var rng = random.new(1), points = List.filled(skills.size, 0)
  for number in 0..rounds {
    var round = Round(edit rng, skills.size, number % skills.size)
    while round.stage == :aiming {
      expect round.slide(planned(round, skills[round.shooter], rng.below(1_000_000)))
      _ = round.settle()
    }

    for seat in 0..skills.size { points[seat] += round.points(seat) }
  }

  points
}

test "each level of skill beats the one below it" {
  set_time_limit(120s)
  points = totals(each([Skill.fair, Skill.easy], [Skill.sharp, Skill.fair]), 12)
  expect points[0] > points[1] > 0
}

test "the computer can play every seat at a table of three or four" {
  set_time_limit(120s)
  expect totals(List.filled(each(3, 4), Skill.easy), 4).sum() > 0
}
