import ./couplings { Couplings }
import ./lexicon { Compound }

const sun = 0
const tea = 1
const flower = 2
const pot = 3

fn empty_board() -> Board {
  Board(Couplings([
    Compound { head: "sun", tail: "flower" },
    Compound { head: "tea", tail: "pot" },
  ]))
}

// The flower grazes the sun and couples, in the same step as it runs hard into the tea.
test "a word that's split as soon as it's made isn't promised" {
  var board = empty_board()
  board.place(sun, Vector { x: 541.0, y: 170.0 })
  board.place(tea, Vector { x: 581.0, y: 240.0 })
  expect forecast(board, Shot { puck: flower, power: 100 }).outcome == :bounces
}
