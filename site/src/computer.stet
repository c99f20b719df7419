// Takes the computer's turns, and plays par's shots.
import ./aiming
import ./daily
import ./game
import ./planner { Planner, Skill }
import ./shot { Shot }

const seed_count = 1_000_000_000

task take_turn {
  run while game.stage == :aiming
  restart on game.tables_shown

  skill = game.player.control.skill else return
  await sleep(700ms)
  chosen = daily.next_par_shot else await plan(skill)

  // It lines the shot up in plain view, so that the others can see what it's trying.
  resting = aiming.shot
  for twentieths in 1..=20 {
    aiming.show_computers(resting.blended(chosen, F64(twentieths) / 20.0))
    await sleep(25ms)
  }

  await sleep(700ms)
  game.launch(chosen)
}

fn plan(skill: Skill) -> Shot {
  var planner = Planner(game.round, skill, Random.below(seed_count))
  while not planner.is_done() {
    planner.try_a_shot()
    await sleep(1ms)
  }

  planner.play()
}
