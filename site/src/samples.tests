// Values that the tests of the rules share. Those of the page share helpers.tests.
import time { Date }
import ./board { Board }
import ./couplings { Couplings }
import ./lexicon { Compound }

// These are the pucks of `empty_board`.
pub const sun = 0
pub const tea = 1
pub const flower = 2
pub const pot = 3

pub fn empty_board() -> Board {
  Board(Couplings([
    Compound { head: "sun", tail: "flower" },
    Compound { head: "tea", tail: "pot" },
  ]))
}

// A day of March 2027. The numbers run on into the months either side.
pub fn march(day: Int) -> Date {
  Date.of(2027, 3, 1)?.plus_days(day - 1) else panic("there's no such date")
}
