// Finds a shot that does what a test needs, for the tests that play on a random deal.
import test_tabs { BrowserTab }
import ./board { Board, Event }
import ./helpers { line_up, saved_game }
import ./shot { Shot }

// Tries straight shots on a copy of the saved game, and lines up the first that does what's asked.
// Returns false if none does.
pub fn line_up_where(tab: BrowserTab, is_right: fn(Board, [Event]) -> Bool) -> Bool {
  saved = saved_game(tab)
  for puck in saved.contest.round.hand() {
    for lane in 0..=100 by 2 {
      for power in 30..=100 by 5 {
        var round = copy saved.contest.round
        expect round.slide(Shot { puck, lane, power })
        events = round.settle()
        if not is_right(round.board, events) { continue }
        line_up(tab, round.board.word(puck), lane, power)
        return true
      }
    }
  }

  false
}

pub fn let_go_where(tab: BrowserTab, is_right: fn(Board, [Event]) -> Bool) -> Bool {
  is_found = line_up_where(tab, is_right)
  if is_found { tab.click("Slide") }
  is_found
}

pub fn worth_of(board: Board, spelling: Str) -> Int? {
  bond = try board.couplings.bonds.first_where(bond => board.couplings.spelling(bond) == spelling)
  board.points(bond)
}

pub fn has_coupled(board: Board, events: [Event], spelling: Str) -> Bool {
  events.any(event => event is :coupled(bond, _) and board.couplings.spelling(bond) == spelling)
}

pub fn has_split(board: Board, events: [Event], spelling: Str) -> Bool {
  events.any(event => event is :split(bond, _) and board.couplings.spelling(bond) == spelling)
}
