import ./board { Board }
import ./couplings { Couplings }
import ./lexicon { Compound }
import ./vector { Vector }

test "compounds of your own worth 5 and 3, and one of Webster's worth 2, score 6" {
  var board = Board(Couplings([
    Compound { head: "sun", tail: "fish" }, Compound { head: "tea", tail: "pot" },
    Compound { head: "key", tail: "hole" }, Compound { head: "air", tail: "man" },
  ]))
  for head, (x, owner) in [(1000.0, you), (850.0, you), (650.0, webster)] {
    board.place(head, Vector { x, y: 100.0 })
    board.place(head + 4, Vector { x, y: 175.0 })
    board.couple(head, head + 4, owner)
  }

  expect score(Round.solo(board, [3, 7])) == 6
}
