// A shot that's played to its end all at once, in a game or on a daily table.
import ./board { Board, Event }
import ./players { Player }
import ./report { report }
import ./round { Round }
import ./shot { Shot }
import ./wanted { Wanted }

pub type Turn {
  shooter: Int,
  puck: Int,
  before: Board,
  after: Board,
  pub readonly events: List<Event>,
}

// Playing knows nothing of the players or of what's wanted, so neither can affect it.
pub fn play(edit round: Round, shot: Shot) -> Turn {
  require round.stage == :aiming, round.hand().has(shot.puck)

  (shooter, before) = (round.shooter, copy round.board)
  _ = round.slide(shot)
  events = round.settle()
  Turn { shooter, puck: shot.puck, before, after: round.board, events }
}

// Puts what the shot did into words and, if it was a person's, watches for the wanted compound.
pub fn Turn.record(self, lineup: [Player], edit last_shot: Text, edit wanted: Wanted?) {
  names = lineup.map(player => player.name)
  last_shot = report(names, @shooter, @before.word(@puck), @before, @after, @events)
  if lineup[@shooter].control == :person and edit wanted is some(sought) {
    sought.watch(@before.couplings.words, @events)
  }
}
