// Where a shot will go, as far as the first puck that it meets. It comes from the real physics, so
// the guide that's drawn from it can't disagree with what happens.
import ./board { Board, Event }
import ./layout
import ./shot { Shot }
import ./vector { Vector }

// What will become of the puck, or of the first that it meets.
pub type Prospect =
  | stops
  | falls_short
  | falls_off
  | bounces
  | couples(formed: Text)
  | splits(broken: Text)
  | steals(broken: Text, formed: Text)

// The path has the puck's start, each place where it meets a rail, and its end.
pub data Forecast { path: List<Vector>, prospect: Prospect }

pub fn forecast(take board: Board, shot: Shot) -> Forecast {
  var path: List<Vector> = [shot.start()]
  board.place(shot.puck, shot.start(), velocity: shot.velocity())
  loop {
    var events = List<Event>()
    before = board.disc(shot.puck).position

    // It doesn't matter here who would own a compound.
    board.step(0, edit events)
    position = board.discs[shot.puck]?.position else before
    if prospect_of(board, shot.puck, events) is some(prospect) {
      return Forecast { path: path + [position], prospect }
    }

    if events.any(event => event is :rail(puck, _) and puck == shot.puck) { path.push(position) }
  }
}

// This is none while the puck is still sliding freely.
fn prospect_of(board: Board, puck: Int, events: [Event]) -> Prospect? {
  if events.any(event => event is :knock(striker, _, _) and striker == puck) {
    return prospect_of_knock(board, events)
  }

  disc = board.discs[puck] else return :falls_off
  if disc.is_moving() { return none }
  if disc.position.x < layout.red_line { :falls_short } else { :stops }
}

fn prospect_of_knock(board: Board, events: [Event]) -> Prospect {
  var broken: Text? = none, formed: Text? = none
  for event in events {
    if event is :coupled(bond, _) { formed = board.couplings.spelling(bond) }
    if event is :split(bond, _) {
      spelling = board.couplings.spelling(bond)

      // A puck that meets two at once can couple with one, and be split from it by the other.
      if formed == spelling { formed = none } else { broken = spelling }
    }
  }

  match (broken, formed) {
    (some(lost), some(made)) => :steals(lost, made)
    (some(lost), none) => :splits(lost)
    (none, some(made)) => :couples(made)
    (none, none) => :bounces
  }
}
