// A referee watches whole rounds, and keeps its own book of compounds by README.md's rules. It
// knows pucks only by their words, and shares no code with the game but the list itself.
import random { Rng }
import ./lexicon
import ./report { report }
import ./round { Round }
import ./shot { Shot, angle_nearest }
import ./vector { Vector }

data Entry { head: Text, tail: Text, owner: Int }

fn Entry.has(self, word: Str) -> Bool { @head == word or @tail == word }
fn Entry.spelling(self) -> Text { "{@head}{@tail}" }

const names: List<Text> = ["Ada", "Bo", "Cy", "Di"]

fn entry_for(board: Board, bond: Bond) -> Entry {
  Entry { head: board.word(bond.head), tail: board.word(bond.tail), owner: bond.owner }
}

type Referee {
  book: List<Entry> = [],
  calls: List<Text> = [],    // It expects the game to announce these next.
  orphans: List<Text> = [],  // These have to follow their partners off the table.
  broken: List<Entry> = [],  // The shot that's under way has split these.
  // It has formed these and not split them since, though some may be lost.
  formed: List<Entry> = [],
  seen: Set<Text> = Set(),
}

fn Referee.judge_hit(edit self, striker: Str, struck: Str, speed: F64, shooter: Int) {
  hit = @book.filter(entry => entry.has(striker) or entry.has(struck))
  if speed < 700.0 and not hit.is_empty() {
    @seen.add("nudge")
    return
  }

  @book.retain(entry => not hit.has(entry))
  if hit.any(entry => @formed.has(entry)) { @seen.add("undoing") }
  @formed.retain(entry => not hit.has(entry))
  @broken.extend(hit)
  for entry in hit { @calls.push("split {entry.head}{entry.tail} {entry.owner}") }
  for (head, tail) in [(striker, struck), (struck, striker)] {
    if not lexicon.compounds.any(listed => listed.head == head and listed.tail == tail) { continue }
    @book.push(Entry { head, tail, owner: shooter })
    @formed.push(Entry { head, tail, owner: shooter })
    @calls.push("made {head}{tail} {shooter}")
    @seen.add(if hit.is_empty() { "coupling" } else { "steal" })
    return
  }

  if not hit.is_empty() { @seen.add("split") }
}

fn Referee.hear(edit self, call: Str) {
  expect @calls.first() == call
  @calls.remove(0)
}

fn Referee.watch(edit self, event: Event, board: Board, shooter: Int) {
  match event {
    :knock(striker, struck, speed) =>
      @judge_hit(board.word(striker), board.word(struck), speed, shooter)
    :split(bond, _) => @hear("split {board.couplings.spelling(bond)} {bond.owner}")
    :coupled(bond, _) => @hear("made {board.couplings.spelling(bond)} {bond.owner}")
    :rail(puck, _) => if @book.any(entry => entry.has(board.word(puck))) { @seen.add("rail") }
    :fell(puck, _) | :swept(puck, _) => {
      expect board.discs[puck] is none
      word = board.word(puck)
      if @book.first_where(entry => entry.has(word)) is some(entry) {
        @seen.add("loss")
        @orphans.extend([entry.head, entry.tail])
      }

      @orphans.retain(orphan => orphan != word)
      @book.retain(entry => not entry.has(word))
    }
  }
}

// Where a puck was about to be, going by the table before a step of 1/240 s.
fn heading_for(before: [Disc?], puck: Int) -> Disc {
  disc = before[puck] else panic("the puck wasn't on the table")
  Disc { ..disc, position: disc.position + disc.velocity / 240.0 }
}

// The claims take the events on trust, so this checks a step's against where the pucks were. The
// first hit is judged closely. It shifts pucks by a few units, so what follows gets more room.
fn Referee.check_sighting(self, event: Event, is_first: Bool, before: [Disc?], after: Board) {
  match event {
    :knock(striker, struck, speed) => {
      (one, other) = (heading_for(before, striker), heading_for(before, struck))
      gap = other.position - one.position
      expect striker != struck
      expect gap.length() - one.radius - other.radius < if is_first { 0.5 } else { 8.0 }
      closing = (one.velocity - other.velocity).along(gap / gap.length())
      if is_first { expect speed.is_near(max(closing, 0.0), 60.0) }
    }
    :fell(puck, _) =>
      expect @orphans.has(after.word(puck)) or heading_for(before, puck).position.x > 1072.0
    :swept(puck, disc) => {
      expect @orphans.has(after.word(puck)) or heading_for(before, puck).position.x < 270.5
      expect not disc.is_moving() and after.is_still()
    }
    :rail(_, _) | :coupled(_, _) | :split(_, _) => return
  }
}

// The clasp divides the line between two centers in the ratio of their radii.
fn points_for(board: Board, entry: Entry) -> Int {
  [head, tail] = [entry.head, entry.tail].map(
    word => board.disc(board.couplings.words.find(word) else -1)
  ) else panic("a compound has two halves")
  clasp =
    (head.position.x * tail.radius + tail.position.x * head.radius) / (head.radius + tail.radius)
  if clasp < 570.0 { 1 } else if clasp < 790.0 { 2 } else if clasp < 960.0 { 3 } else { 5 }
}

// The news has to tell of just those compounds that the shot left split, or formed and left whole.
fn Referee.check_news(edit self, news: Str, earlier_book: [Entry], board: Board) {
  var splits = earlier_book.filter(entry => @broken.has(entry)), expected = List<Text>()
  for entry in copy @formed {
    worth = if @book.has(entry) { " for {points_for(board, entry)}" } else { "" }
    robbed =
      splits.find_where(was => was.spelling() == entry.spelling() and was.owner != entry.owner)
    if robbed is some(at) {
      expected.push("took {entry.spelling()} from {names[splits.remove(at).owner]}{worth}")
      @seen.add("taking")
    } else {
      expected.push("made {entry.spelling()}{worth}")
    }
  }

  expected.append(splits.map(entry => "split {entry.spelling()}"))

  (sentence, _) = news.cut('.')
  (_, deeds) = sentence.cut(' ')
  told = (deeds else "").replace(" and ", ", ").split_text(", ").list().map(deed => Text(deed))
  expect told
      .filter(deed => not deed.starts_with("slid") and not deed.starts_with("moved"))
      .sorted()
    == expected.sorted()
  @broken.clear()
  @formed.clear()
}

// Aims at a puck on the table, and with a partner for it if the hand has one.
fn eager_shot(round: Round, edit rng: Rng) -> Shot {
  pairings =
    round.hand().flat_map(puck => round.board.partners_for(puck).map(target => (puck, target)))
  (puck, place) = if rng.choice(pairings) is some((held, target)) {
    (held, round.board.disc(target).position)
  } else {
    (
      round.hand()[0],
      rng.choice(round.board.discs.filter_map(disc => disc?.position)) else Vector { x: 600.0 },
    )
  }

  shot = Shot { puck, lane: rng.between(0, 100), power: rng.between(25, 90) }
  Shot { ..shot, angle: angle_nearest(place + Vector { y: 20.0 * rng.normal() } - shot.start()) }
}

// Returns the kinds of thing that happened to compounds.
fn referee_round(seed: Int, players: Int) -> Set<Text> {
  var rng = random.new(seed), referee = Referee {}
  var round = Round(edit rng, players, seed % players)
  for turn in 0..12 {
    shooter = (seed + turn) % players
    (earlier_board, earlier_book) = (copy round.board, copy referee.book)
    var all_events = List<Event>()
    expect round.slide(eager_shot(round, edit rng))
    while round.stage == :sliding {
      before = copy round.board.discs
      var events = List<Event>()
      round.step(edit events)
      for i, event in events {
        referee.check_sighting(event, i == 0, before, round.board)
        referee.watch(event, round.board, shooter)
      }

      all_events.append(events)
    }

    board = round.board
    expect referee.calls.is_empty() and referee.orphans.is_empty()
    expect board.couplings.bonds.map(bond => entry_for(board, bond)) == referee.book
    news = report(names, shooter, "it", earlier_board, board, all_events)
    referee.check_news(news, earlier_book, board)
    for seat in 0..players {
      owned = referee.book.filter(entry => entry.owner == seat)
      expect round.points(seat) == owned.sum(entry => points_for(board, entry))
    }
  }

  expect round.stage == :over
  referee.seen
}

test "a referee agrees with every compound, owner, announcement and score, and with the news" (
  seed: u16,
) {
  set_time_limit(120s)
  _ = referee_round(seed, 2 + Int(seed) % 3)
}

// A slip that needs a rare arrangement of pucks shows in about one round of a hundred.
test "the referee agrees in each of the first thousand rounds" {
  set_time_limit(120s)
  hundreds = each(0..10)
  for seed in 100 * hundreds..100 * (hundreds + 1) { _ = referee_round(seed, 2 + seed % 3) }
}

test "the referee's rounds have every kind of thing that can happen to a compound" {
  set_time_limit(120s)
  var seen = Set<Text>()
  for seed in 0..100 {
    for kind in referee_round(seed, 2 + seed % 3) { seen.add(kind) }
  }

  for kind in ["coupling", "nudge", "split", "steal", "rail", "loss", "undoing", "taking"] {
    expect seen.has(kind)
  }
}
