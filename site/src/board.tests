import ./lexicon { Compound }

const sun = 0
const tea = 1
const flower = 2
const pot = 3

fn empty_board() -> Board {
  Board(Couplings([
    Compound { head: "sun", tail: "flower" },
    Compound { head: "tea", tail: "pot" },
  ]))
}

fn settle(edit board: Board, shooter: Int) -> List<Event> {
  var events = List<Event>()
  while not board.is_still() { board.step(shooter, edit events) }
  board.sweep(edit events)
  events
}

// Slides a puck straight down the table from the launch line.
fn slide(edit board: Board, puck: Int, y: F64, speed: F64, shooter: Int) -> List<Event> {
  board.place(puck, Vector { x: layout.launch_line, y }, velocity: Vector { x: speed })
  settle(edit board, shooter)
}

fn compounds_on(board: Board) -> List<Text> {
  board.couplings.bonds.map(bond => "{board.couplings.spelling(bond)} {bond.owner}")
}

// Player 0's sunflower lies along the middle of the table, with the flower nearer to the players.
fn with_sunflower() -> Board {
  var board = empty_board()
  board.place(sun, Vector { x: 560.0, y: 240.0 })
  _ = slide(edit board, flower, 240.0, 520.0, 0)
  board
}

test "partners couple when they touch, and slide on as one" {
  var board = empty_board()
  board.place(flower, Vector { x: 500.0, y: 240.0 })
  _ = slide(edit board, sun, 240.0, 1200.0, 1)
  expect compounds_on(board) == ["sunflower 1"]

  // The sun arrives at 1114, and its mass is 1296 of the pair's 3321. They leave at 435, which
  // carries the clasp 236 on from 455.
  bond = board.couplings.bonds[0]
  expect board.clasp(bond).x.is_near(691.0, 4.0) and board.points(bond) == 2
  expect (board.disc(flower).position.x - board.disc(sun).position.x).is_near(81.0, 1e-6)
}

test "a glancing touch sets the pair spinning" {
  var board = empty_board()
  board.place(flower, Vector { x: 500.0, y: 240.0 })
  _ = slide(edit board, sun, 190.0, 800.0, 0)
  expect compounds_on(board) == ["sunflower 0"]

  // The sun came from behind the flower, and has swung round in front of it.
  expect board.disc(sun).position.x > board.disc(flower).position.x
}

test "words that make no entry bounce apart" {
  var board = empty_board()
  board.place(pot, Vector { x: 500.0, y: 240.0 })
  _ = slide(edit board, sun, 240.0, 700.0, 0)
  expect compounds_on(board).is_empty()
  expect board.disc(pot).position.x - board.disc(sun).position.x > 200.0
}

test "a soft hit pushes a compound along, and it stays its owner's" {
  var board = with_sunflower()
  before = board.disc(sun).position.x
  _ = slide(edit board, pot, 240.0, 700.0, 1)
  expect compounds_on(board) == ["sunflower 0"]
  expect board.disc(sun).position.x > before + 30.0
}

test "a hard hit with a partner steals half of a compound" {
  var board = with_sunflower()
  _ = slide(edit board, pot, 240.0, 950.0, 1)
  expect compounds_on(board) == ["flowerpot 1"]
  expect board.couplings.is_loose(sun) and board.discs[sun] is not none
}

test "a hard hit with any other word leaves the halves apart" {
  var board = with_sunflower()
  _ = slide(edit board, tea, 240.0, 950.0, 1)
  expect compounds_on(board).is_empty()
  expect not board.disc(sun).touches(board.disc(flower))
}

test "a shooter who knocks two other pucks together owns their compound" {
  var board = empty_board()
  board.place(sun, Vector { x: 450.0, y: 240.0 })
  board.place(flower, Vector { x: 600.0, y: 240.0 })
  _ = slide(edit board, tea, 240.0, 700.0, 3)
  expect compounds_on(board) == ["sunflower 3"]
}

test "a compound that goes over the end is lost whole" {
  var board = empty_board()
  board.place(flower, Vector { x: 1040.0, y: 240.0 })
  events = slide(edit board, sun, 240.0, 1300.0, 0)
  expect events.count(event => event is :fell(_, _)) == 2
  expect compounds_on(board).is_empty() and board.discs.all(disc => disc is none)
}

test "a compound may hang over the end, so long as its clasp is on the table" {
  var board = empty_board()
  board.place(flower, Vector { x: 1075.0, y: 240.0 })
  _ = slide(edit board, sun, 240.0, 880.0, 0)
  expect board.disc(flower).position.x > layout.length
  expect board.couplings.bonds.map(bond => board.points(bond)) == [5]
}

test "a puck that stops short of the foul line is swept away" {
  var board = empty_board()
  _ = slide(edit board, sun, 100.0, 270.0, 0)
  _ = slide(edit board, pot, 300.0, 295.0, 0)
  expect board.discs[sun] is none and board.discs[pot] is not none
}
