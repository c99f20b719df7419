import ./samples { empty_board, flower, pot, sun, tea }

// The flower grazes the sun and couples, in the same step as it runs hard into the tea.
test "a word that's split as soon as it's made isn't promised" {
  var board = empty_board()
  board.place(sun, Vector { x: 541.0, y: 170.0 })
  board.place(tea, Vector { x: 581.0, y: 240.0 })
  expect forecast(board, Shot { puck: flower, power: 100 }).prospect == :bounces
}

fn spellings(board: Board) -> List<Text> {
  board.couplings.bonds.map(bond => board.couplings.spelling(bond))
}

// Plays the shot as far as its first hit, and tells the prospect from the compounds alone.
fn seen_prospect(before: Board, shot: Shot) -> Prospect {
  var board = copy before, events = List<Event>()
  board.place(shot.puck, shot.start(), velocity: shot.velocity())
  while events.is_empty() and not board.is_still() { board.step(0, edit events) }
  lost = spellings(before).first_where(word => not spellings(board).has(word))
  made = spellings(board).first_where(word => not spellings(before).has(word))
  if made is some(word) {
    if lost is some(old_word) { :steals(old_word, word) } else { :couples(word) }
  } else {
    if lost is some(old_word) { :splits(old_word) } else { :bounces }
  }
}

// Two pucks lie either side of the path, so that the flower meets them in one step, or nearly.
test "the prospect is what becomes of the compounds, however the first hit is shared" {
  (left, right) = each((sun, tea), (tea, sun), (sun, pot), (pot, sun), (tea, pot), (pot, tea))

  // At the smaller spread the two touch, so a tea and a pot couple before the shot.
  spread = each(52.7, 75.0)
  meeting = Vector { x: 500.0, y: 240.0 }
  for degrees in 0..=50 by 10 {
    for power in 30..=100 by 7 {
      var board = empty_board()
      board.place(left, meeting + Vector.from_degrees(F64(-degrees)) * 81.0)
      board.place(right, meeting + Vector.from_degrees(spread - F64(degrees)) * 81.0)
      var events = List<Event>()
      board.step(1, edit events)

      shot = Shot { puck: flower, power }
      expect forecast(copy board, shot).prospect == seen_prospect(board, shot)
    }
  }
}
