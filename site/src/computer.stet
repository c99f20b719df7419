// Takes the computer's turns, and plays par's shots.
import ./aiming
import ./daily
import ./planner { Planner, Skill }
import ./shot { Shot }
import ./shown

const seed_count = 1_000_000_000

task take_turn {
  run while shown.stage == :aiming
  restart on shown.table_count

  skill = shown.player.control.skill else return
  await sleep(700ms)
  chosen = daily.next_par_shot else await plan(skill)

  // It lines the shot up in plain view, so that the others can see what it's trying.
  resting = aiming.shot
  for twentieths in 1..=20 {
    aiming.show_computers(resting.blended(chosen, F64(twentieths) / 20.0))
    await sleep(25ms)
  }

  await sleep(700ms)
  shown.launch(chosen)
}

fn plan(skill: Skill) -> Shot {
  var planner = Planner(shown.round, skill, Random.below(seed_count))
  while not planner.is_done() {
    planner.try_a_shot()
    await sleep(1ms)
  }

  planner.play()
}
