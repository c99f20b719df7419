// Tells what a shot did, from the table before and after it and the events in between.
import ./board { Board, Event }
import ./couplings { Bond }
import ./wording { listed }

pub fn report(name: Str, word: Str, before: Board, after: Board, events: [Event]) -> Text {
  deeds = splits(before, events) + makes(after, events) + pushes(before, after, events)
  fallen = events.filter_map(event => if event is :fell(puck, _) {
    some(Text(after.word(puck)))
  } else {
    none
  })

  swept = events.filter_map(event => if event is :swept(puck, _) {
    some(Text(after.word(puck)))
  } else {
    none
  })

  var text = if deeds.is_empty() { "{name} slid {word}." } else { "{name} {listed(deeds)}." }
  if not fallen.is_empty() { text.add(" Off the end: {listed(fallen)}.") }
  if not swept.is_empty() { text.add(" Short of the red line: {listed(swept)}.") }
  text
}

fn was_split(bond: Bond, events: [Event]) -> Bool {
  events.any(event => event is :split(broken, _) and broken == bond)
}

fn splits(before: Board, events: [Event]) -> List<Text> {
  broken = before.couplings.bonds.filter(bond => was_split(bond, events))
  broken.map(bond => "split {before.couplings.spelling(bond)}")
}

// A compound that didn't last until the table was still is mentioned, but has no points.
fn makes(after: Board, events: [Event]) -> List<Text> {
  var formed = Set<Bond>(), deeds = List<Text>()
  for event in events {
    if event is :coupled(bond, _) { formed.add(bond) }
  }

  for bond in formed {
    worth = if after.couplings.bonds.has(bond) { " for {after.points(bond)}" } else { "" }
    deeds.push("made {after.couplings.spelling(bond)}{worth}")
  }

  deeds
}

fn pushes(before: Board, after: Board, events: [Event]) -> List<Text> {
  var deeds = List<Text>()
  for bond in before.couplings.bonds {
    if not after.couplings.bonds.has(bond) or was_split(bond, events) { continue }
    (was, now) = (before.points(bond), after.points(bond))
    if was != now {
      deeds.push("moved {after.couplings.spelling(bond)} from {was} to {now}")
    }
  }

  deeds
}
