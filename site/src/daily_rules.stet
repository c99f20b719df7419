// Who is at a daily table, how many shots it lasts, and how it's scored.
import ./round { Round }

pub const shot_count = 8

// These are seats. Webster owns compounds, and never shoots.
pub const you = 0
pub const webster = 1

// Your compounds' points, less Webster's.
pub fn score(round: Round) -> Int {
  claim result
    == round.board.couplings.bonds.sum(bond => if bond.owner == 0 {
      round.board.points(bond)
    } else {
      0
    })
      - round.board.couplings.bonds.sum(bond => if bond.owner == 1 {
        round.board.points(bond)
      } else {
        0
      })

  round.points(you) - round.points(webster)
}
