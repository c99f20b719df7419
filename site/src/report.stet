// Tells what a shot did, from the table before and after it and the events in between. It's in
// the past tense, which reads well whether a player is called Ada or You.
import ./board { Board, Event }
import ./couplings { Bond }
import ./wording { listed }

pub fn report(
  names: [Text],
  shooter: Int,
  word: Str,
  before: Board,
  after: Board,
  events: [Event],
) -> Text {
  name = names[shooter]
  formed = left_whole(events)
  deeds = splits(before, formed, events)
    + formed.map(bond => gain(bond, names, before, after))
    + pushes(before, after, events)
  fallen = events.filter_map(event => if event is :fell(puck, _) {
    some(Text(after.word(puck)))
  } else {
    none
  })

  swept = events.filter_map(event => if event is :swept(puck, _) {
    some(Text(after.word(puck)))
  } else {
    none
  })

  var text = if deeds.is_empty() { "{name} slid {word}." } else { "{name} {listed(deeds)}." }
  if not fallen.is_empty() { text.add(" Off the end: {listed(fallen)}.") }
  if not swept.is_empty() { text.add(" Short of the red line: {listed(swept)}.") }
  text
}

fn was_split(bond: Bond, events: [Event]) -> Bool {
  events.any(event => event is :split(broken, _) and broken == bond)
}

// The compounds that the shot formed and didn't leave split. Some may have left the table since.
fn left_whole(events: [Event]) -> List<Bond> {
  var is_whole = Map<Bond, Bool>()
  for event in events {
    if event is :coupled(bond, _) { is_whole[bond] = true }
    if event is :split(bond, _) and is_whole.has(bond) { is_whole[bond] = false }
  }

  is_whole.keys().filter(bond => is_whole.get(bond) == true)
}

// Whether these are one compound, which has changed hands.
fn is_taken(was: Bond, now: Bond) -> Bool {
  was.head == now.head and was.tail == now.tail and was.owner != now.owner
}

fn splits(before: Board, formed: [Bond], events: [Event]) -> List<Text> {
  before.couplings.bonds
    .filter(bond => was_split(bond, events) and not formed.any(now => is_taken(bond, now)))
    .map(bond => "split {before.couplings.spelling(bond)}")
}

// A compound that has left the table is mentioned, but has no points.
fn gain(bond: Bond, names: [Text], before: Board, after: Board) -> Text {
  spelling = after.couplings.spelling(bond)
  worth = if after.couplings.bonds.has(bond) { " for {after.points(bond)}" } else { "" }
  if before.couplings.bonds.first_where(was => is_taken(was, bond)) is some(lost) {
    "took {spelling} from {names[lost.owner]}{worth}"
  } else {
    "made {spelling}{worth}"
  }
}

fn pushes(before: Board, after: Board, events: [Event]) -> List<Text> {
  var deeds = List<Text>()
  for bond in before.couplings.bonds {
    if not after.couplings.bonds.has(bond) or was_split(bond, events) { continue }
    (was, now) = (before.points(bond), after.points(bond))
    if was != now {
      deeds.push("moved {after.couplings.spelling(bond)} from {was} to {now}")
    }
  }

  deeds
}
