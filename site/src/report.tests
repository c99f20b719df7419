import ./couplings { Couplings }
import ./lexicon { Compound }
import ./motion { Disc }
import ./vector { Vector }

const house = 0
const boat = 1
const ada = 0
const bo = 1

fn houseboat(owner: Int) -> Bond { Bond { head: house, tail: boat, owner } }
fn boathouse(owner: Int) -> Bond { Bond { head: boat, tail: house, owner } }

fn made(bond: Bond) -> Event { :coupled(bond, Vector {}) }
fn split(bond: Bond) -> Event { :split(bond, Vector {}) }
fn fell(puck: Int) -> Event { :fell(puck, Disc { position: Vector {}, radius: 1.0 }) }
fn swept(puck: Int) -> Event { :swept(puck, Disc { position: Vector {}, radius: 1.0 }) }

// A table with just this compound, in the zone that's worth 2, or with none.
fn table_with(compound: Bond?) -> Board {
  var board = Board(Couplings([Compound { head: "house", tail: "boat" }]))
  bond = compound else return board
  board.place(bond.head, Vector { x: 600.0, y: 240.0 }, velocity: Vector { x: 20.0 })
  board.place(bond.tail, Vector { x: 680.0, y: 240.0 })
  var events = List<Event>()
  board.step(bond.owner, edit events)
  board
}

// The news of a shot of Bo's.
fn told(before: Bond?, events: [Event], after: Bond?) -> Text {
  report(["Ada", "Bo"], bo, "sun", table_with(before), table_with(after), events)
}

test "a compound that's made and split is told only if it's made again" {
  (mine, turned) = (houseboat(bo), boathouse(bo))
  expect told(none, [made(mine), split(mine)], none) == "Bo slid sun."
  expect told(none, [made(mine), split(mine), made(mine)], mine) == "Bo made houseboat for 2."
  expect told(none, [made(mine), split(mine), made(turned)], turned) == "Bo made boathouse for 2."
}

test "a compound that leaves the table is told only if it left whole" {
  mine = houseboat(bo)
  expect told(none, [made(mine), swept(house), swept(boat)], none)
    == "Bo made houseboat. Short of the red line: house and boat."
  expect told(none, [made(mine), split(mine), fell(boat), fell(house)], none)
    == "Bo slid sun. Off the end: boat and house."
}

test "a rival's compound is taken only if the same word is left whole" {
  (hers, mine, turned) = (houseboat(ada), houseboat(bo), boathouse(bo))
  expect told(hers, [split(hers), made(mine)], mine) == "Bo took houseboat from Ada for 2."
  expect told(hers, [split(hers), made(mine), fell(boat), fell(house)], none)
    == "Bo took houseboat from Ada. Off the end: boat and house."
  expect told(hers, [split(hers), made(mine), split(mine)], none) == "Bo split houseboat."
  expect told(hers, [split(hers), made(turned)], turned)
    == "Bo split houseboat and made boathouse for 2."
}

test "nobody takes a compound from themselves" {
  mine = houseboat(bo)
  expect told(mine, [split(mine), made(mine)], mine)
    == "Bo split houseboat and made houseboat for 2."
  expect told(mine, [split(mine), made(mine), split(mine)], none) == "Bo split houseboat."
}
