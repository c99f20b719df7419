// The game that's being played on this page.
import router
import ./contest { Contest }

pub var contest = Contest(first_seed(), 2)

pub live board = @contest.round.board

// An address such as "?seed=7" deals the same words each time, for friends to compare scores.
fn first_seed() -> Int {
  router.query("seed")?.to_int() else Random.below(1_000_000_000)
}
