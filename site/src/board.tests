import ./lexicon { Compound }
import ./samples { empty_board, flower, pot, sun, tea }

fn settle(edit board: Board, shooter: Int) -> List<Event> {
  var events = List<Event>()
  while not board.is_still() { board.step(shooter, edit events) }
  board.sweep(edit events)
  events
}

// Slides a puck straight down the table from the launch line.
fn slide(edit board: Board, puck: Int, y: F64, speed: F64, shooter: Int) -> List<Event> {
  board.place(puck, Vector { x: layout.launch_line, y }, velocity: Vector { x: speed })
  settle(edit board, shooter)
}

fn compounds_on(board: Board) -> List<Text> {
  board.couplings.bonds.map(bond => "{board.couplings.spelling(bond)} {bond.owner}")
}

// Player 0's sunflower lies along the middle of the table, with the flower nearer to the players.
fn with_sunflower() -> Board {
  var board = empty_board()
  board.place(sun, Vector { x: 560.0, y: 240.0 })
  _ = slide(edit board, flower, 240.0, 520.0, 0)
  board
}

test "partners couple when they touch, and slide on as one" {
  var board = empty_board()
  board.place(flower, Vector { x: 500.0, y: 240.0 })
  _ = slide(edit board, sun, 240.0, 1200.0, 1)
  expect compounds_on(board) == ["sunflower 1"]

  // The sun arrives at 1114, and its mass is 1296 of the pair's 3321. They leave at 435, which
  // carries the clasp 236 on from 455.
  bond = board.couplings.bonds[0]
  expect board.clasp(bond).x.is_near(691.0, 4.0) and board.points(bond) == 2
  expect (board.disc(flower).position.x - board.disc(sun).position.x).is_near(81.0, 1e-6)
}

test "the sliding word leads only if that's an entry" {
  (sliding, still, made) = each(
    ("back", "up", "backup"),
    ("up", "back", "backup"),
    ("look", "out", "lookout"),
    ("out", "look", "outlook"),
  )
  var board = Board(Couplings([
    Compound { head: "back", tail: "up" },
    Compound { head: "look", tail: "out" },
  ]))
  words = copy board.couplings.words
  board.place(words.find(still) else panic("it wasn't dealt"), Vector { x: 500.0, y: 240.0 })
  _ = slide(edit board, words.find(sliding) else panic("it wasn't dealt"), 240.0, 800.0, 1)
  expect compounds_on(board) == ["{made} 1"]
}

test "a glancing touch sets the pair spinning" {
  var board = empty_board()
  board.place(flower, Vector { x: 500.0, y: 240.0 })
  _ = slide(edit board, sun, 190.0, 800.0, 0)
  expect compounds_on(board) == ["sunflower 0"]

  // The sun came from behind the flower, and has swung round in front of it.
  expect board.disc(sun).position.x > board.disc(flower).position.x
}

test "words that make no entry bounce apart" {
  var board = empty_board()
  board.place(pot, Vector { x: 500.0, y: 240.0 })
  _ = slide(edit board, sun, 240.0, 700.0, 0)
  expect compounds_on(board).is_empty()
  expect board.disc(pot).position.x - board.disc(sun).position.x > 200.0
}

test "a soft hit pushes a compound along, and it stays its owner's" {
  var board = with_sunflower()
  before = board.disc(sun).position.x
  _ = slide(edit board, pot, 240.0, 700.0, 1)
  expect compounds_on(board) == ["sunflower 0"]
  expect board.disc(sun).position.x > before + 30.0
}

test "a hard hit with a partner steals half of a compound" {
  var board = with_sunflower()
  _ = slide(edit board, pot, 240.0, 950.0, 1)
  expect compounds_on(board) == ["flowerpot 1"]
  expect board.couplings.is_loose(sun) and board.discs[sun] is not none
}

test "a hard hit with any other word leaves the halves apart" {
  var board = with_sunflower()
  _ = slide(edit board, tea, 240.0, 950.0, 1)
  expect compounds_on(board).is_empty()
  expect not board.disc(sun).touches(board.disc(flower))
}

test "a shooter who knocks two other pucks together owns their compound" {
  var board = empty_board()
  board.place(sun, Vector { x: 450.0, y: 240.0 })
  board.place(flower, Vector { x: 600.0, y: 240.0 })
  _ = slide(edit board, tea, 240.0, 700.0, 3)
  expect compounds_on(board) == ["sunflower 3"]
}

test "a compound that goes over the end is lost whole" {
  var board = empty_board()
  board.place(flower, Vector { x: 1040.0, y: 240.0 })
  events = slide(edit board, sun, 240.0, 1300.0, 0)
  expect events.count(event => event is :fell(_, _)) == 2
  expect compounds_on(board).is_empty() and board.discs.all(disc => disc is none)
}

test "a compound may hang over the end, so long as its clasp is on the table" {
  var board = empty_board()
  board.place(flower, Vector { x: 1075.0, y: 240.0 })
  _ = slide(edit board, sun, 240.0, 880.0, 0)
  expect board.disc(flower).position.x > layout.length
  expect board.couplings.bonds.map(bond => board.points(bond)) == [5]
}

test "a puck that stops short of the red line is swept away" {
  var board = empty_board()
  _ = slide(edit board, sun, 100.0, 270.0, 0)
  _ = slide(edit board, pot, 300.0, 295.0, 0)
  expect board.discs[sun] is none and board.discs[pot] is not none
}

// The tests below set pucks down just either side of a rule's limit.

fn heading(degrees: Int) -> Vector { Vector.from_degrees(F64(degrees)) }

// Player 0's sunflower, with its clasp at the point and the flower in that direction from it. The
// sun's radius is 36 and the flower's is 45, so the clasp isn't midway between their centers.
fn sunflower_at(clasp: Vector, degrees: Int, velocity: Vector = Vector {}) -> Board {
  var board = empty_board()
  board.place(sun, clasp - heading(degrees) * 36.0, velocity: velocity)
  board.place(flower, clasp + heading(degrees) * 45.0, velocity: velocity)
  _ = board.couplings.meet(sun, flower, :soft, 0)
  board
}

fn step_once(edit board: Board, shooter: Int) -> List<Event> {
  var events = List<Event>()
  board.step(shooter, edit events)
  events
}

fn words_on(board: Board) -> List<Text> {
  List
    .filled_by(board.discs.size, puck => puck)
    .filter(puck => board.discs[puck] is not none)
    .map(puck => Text(board.word(puck)))
}

test "a compound scores by its clasp, whichever way it lies across a line" {
  degrees = each(0, 45, 90, 135, 180, 300)
  for (x, points) in [
    (569.9, 1), (570.1, 2), (789.9, 2), (790.1, 3), (959.9, 3), (960.1, 5), (1079.9, 5),
  ] {
    board = sunflower_at(Vector { x, y: 200.0 }, degrees)
    bond = board.couplings.bonds[0]
    expect (board.clasp(bond) - Vector { x, y: 200.0 }).length() < 1e-9
    expect board.points(bond) == points
  }
}

test "a rail never breaks a coupling, however hard the pair hits it" {
  speed = each(100.0, 460.0, 710.0, 1350.0, 3000.0)
  degrees = each(0, 30, 90, 180, 270)
  (clasp, toward_rail) = each(
    (Vector { x: 600.0, y: 92.0 }, Vector { y: -1.0 }),
    (Vector { x: 600.0, y: 388.0 }, Vector { y: 1.0 }),
    (Vector { x: 92.0, y: 240.0 }, Vector { x: -1.0 }),
  )

  // The extra speed is what friction takes on the way there.
  var board = sunflower_at(clasp, degrees, velocity: toward_rail * (speed + 120.0))
  var events = List<Event>()
  while events.is_empty() and not board.is_still() { board.step(1, edit events) }
  for _ in 0..20 { board.step(1, edit events) }
  expect events.size > 0 and events.all(event => event is :rail(_, _))
  expect compounds_on(board) == ["sunflower 0"]
}

test "where both orders are listed, the faster puck's word leads" {
  (house, boat) = (0, 1)
  (house_speed, boat_speed, expected) = each(
    (300.0, 0.0, "houseboat 1"),
    (0.0, 300.0, "boathouse 1"),
    (300.0, 290.0, "houseboat 1"),
    (290.0, 300.0, "boathouse 1"),
    (-100.0, 300.0, "boathouse 1"),
    (900.0, 0.0, "houseboat 1"),
    (0.0, 900.0, "boathouse 1"),
  )

  // Each one's speed is toward the other.
  toward_boat = heading(each(0, 90, 180))
  middle = Vector { x: 600.0, y: 240.0 }
  var board = Board(Couplings([Compound { head: "house", tail: "boat" }]))
  board.place(house, middle - toward_boat * 45.0, velocity: toward_boat * house_speed)
  board.place(boat, middle + toward_boat * 40.0, velocity: toward_boat * -boat_speed)
  for _ in 0..10 { _ = step_once(edit board, 1) }
  expect compounds_on(board) == [expected]
}

test "a hit is hard if the pucks close at 700 or more, along the line between their centers" {
  (tea_velocity, pair_velocity, is_hard) = each(
    (Vector { x: 699.99 }, Vector {}, false),
    (Vector { x: 700.0 }, Vector {}, true),
    (Vector { x: 699.0, y: 900.0 }, Vector {}, false),
    (Vector { x: 349.0 }, Vector { x: -350.0 }, false),
    (Vector { x: 350.0 }, Vector { x: -350.0 }, true),
    (Vector { x: 1300.0 }, Vector { x: 601.0 }, false),
    (Vector {}, Vector { x: -700.0 }, true),
  )

  var board = sunflower_at(Vector { x: 600.0, y: 240.0 }, 0, velocity: pair_velocity)
  var events = List<Event>()
  board.place(tea, Vector { x: 492.0, y: 240.0 }, velocity: tea_velocity)
  board.collide(sun, tea, 1, edit events)
  expect compounds_on(board) == if is_hard { [] } else { ["sunflower 0"] }
}

test "a loose puck falls as soon as its center reaches the end" {
  var board = empty_board()
  board.place(sun, Vector { x: 1079.99, y: 100.0 })
  board.place(pot, Vector { x: 1080.0, y: 300.0 })
  fallen = board.disc(pot)
  expect step_once(edit board, 0) == [:fell(pot, fallen)]
  expect words_on(board) == ["sun"]
}

test "a compound falls as soon as its clasp passes the end, whichever half leads" {
  degrees = each(0, 60, 90, 120, 180)
  var short = sunflower_at(Vector { x: 1079.9, y: 240.0 }, degrees)
  expect step_once(edit short, 1).is_empty() and compounds_on(short) == ["sunflower 0"]

  var past = sunflower_at(Vector { x: 1080.1, y: 240.0 }, degrees)
  expect step_once(edit past, 1).size == 2
  expect compounds_on(past).is_empty() and words_on(past).is_empty()
}

test "a loose puck is swept by where its center is" {
  var board = empty_board()
  board.place(sun, Vector { x: 269.99, y: 100.0 })
  board.place(pot, Vector { x: 270.0, y: 300.0 })
  swept = board.disc(sun)
  expect settle(edit board, 0) == [:swept(sun, swept)]
  expect words_on(board) == ["pot"]
}

test "a compound is swept whole if either center is short of the red line" {
  (degrees, nearer_radius) = each((0, 36.0), (180, 45.0))
  var over = sunflower_at(Vector { x: 270.1 + nearer_radius, y: 240.0 }, degrees)
  expect settle(edit over, 1).is_empty() and compounds_on(over) == ["sunflower 0"]

  var short = sunflower_at(Vector { x: 269.9 + nearer_radius, y: 240.0 }, degrees)
  expect settle(edit short, 1).size == 2
  expect compounds_on(short).is_empty() and words_on(short).is_empty()
}

test "a puck's partners are those on the table, coupled or not" {
  var board = sunflower_at(Vector { x: 600.0, y: 240.0 }, 0)
  expect board.partners_for(pot) == [flower] and board.partners_for(tea).is_empty()
  board.place(tea, Vector { x: 400.0, y: 100.0 })
  expect board.partners_for(pot) == [tea, flower]
}

test "two touches in the same step both count, and each pair is joined at once" {
  var board = empty_board()
  board.place(sun, Vector { x: 500.0, y: 100.0 }, velocity: Vector { x: 300.0 })
  board.place(flower, Vector { x: 582.0, y: 100.0 })
  board.place(tea, Vector { x: 500.0, y: 300.0 }, velocity: Vector { x: 300.0 })
  board.place(pot, Vector { x: 573.0, y: 300.0 })
  _ = step_once(edit board, 1)
  expect compounds_on(board) == ["sunflower 1", "teapot 1"]
  for (head, tail, apart) in [(sun, flower, 81.0), (tea, pot, 72.0)] {
    expect (board.disc(tail).position.x - board.disc(head).position.x).is_near(apart, 1e-6)
    expect (board.disc(tail).velocity - board.disc(head).velocity).length() < 1e-6
  }
}

// If they stayed touching, they'd couple again, and be the shooter's.
test "a compound that runs hard into a puck splits, and its halves spring apart" {
  degrees = each(0, 180)
  var board = sunflower_at(Vector { x: 400.0, y: 240.0 }, degrees, velocity: Vector { x: 900.0 })
  board.place(tea, Vector { x: 600.0, y: 240.0 })
  while step_once(edit board, 1).is_empty() and not board.is_still() { continue }

  expect compounds_on(board).is_empty() and not board.disc(sun).touches(board.disc(flower))
  parting = (board.disc(flower).velocity - board.disc(sun).velocity).along(heading(degrees))
  expect parting.is_near(110.0, 1e-6)
}
