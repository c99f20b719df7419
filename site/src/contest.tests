import ./lexicon
import ./shot { Shot }

expect highest_of([3, 9, 4]) == [1]
expect highest_of([7, 2, 7, 7]) == [0, 2, 3]
expect highest_of([0, 0]) == [0, 1]

// Returns the seat that had the last shot.
fn play_round(edit contest: Contest) -> Int {
  var last = 0
  while contest.round.stage == :aiming {
    last = contest.round.shooter
    hand = contest.round.hand()
    expect contest.round.slide(Shot { puck: hand[0], lane: 15 * hand.size, power: 55 })
    _ = contest.round.settle()
  }

  last
}

test "everyone has the last shot equally often, and the totals add up the rounds" {
  (players, expected) = each((2, [1, 0, 1, 0]), (4, [3, 0, 1, 2]))
  var contest = Contest(5, players), last_seats = List<Int>(), totals = List.filled(players, 0)
  while not contest.is_over() {
    contest.start_next_round()
    last_seats.push(play_round(edit contest))
    for bond in contest.round.board.couplings.bonds {
      totals[bond.owner] += contest.round.board.points(bond)
    }

    expect List.filled_by(players, seat => contest.total(seat)) == totals
  }

  expect last_seats == expected and totals.sum() > 0
}

test "three players have three rounds, and there's no round after the last" {
  var contest = Contest(5, 3)
  for number in 1..=3 {
    expect contest.round_number() == number and not contest.is_over()
    expect play_round(edit contest) == (number + 1) % 3
    contest.start_next_round()
  }

  expect contest.is_over() and contest.round_number() == 3 and contest.scores(0).size == 3
}

test "asking twice for the next round doesn't skip one" {
  var contest = Contest(5, 2)
  _ = play_round(edit contest)
  contest.start_next_round()
  contest.start_next_round()
  expect contest.round_number() == 2 and contest.scores(0).size == 1
}

test "a seed fixes every round's deal, however the earlier rounds were played" {
  var played = Contest(7, 2), wasted = Contest(7, 2), deals = Set<List<Text>>()
  for _ in 0..4 {
    expect played.round.board.couplings.words == wasted.round.board.couplings.words
    expect played.round.board.discs == wasted.round.board.discs
    expect played.round.hands == wasted.round.hands
    deals.add(played.round.board.couplings.words)

    _ = play_round(edit played)
    while wasted.round.stage == :aiming {
      expect wasted.round.slide(Shot { puck: wasted.round.hand()[0], power: 1 })
      _ = wasted.round.settle()
    }

    played.start_next_round()
    wasted.start_next_round()
  }

  expect deals.size == 4
}

test "any one compound can be dealt in, among 16 different words, for any seat to make" {
  set_time_limit(120s)
  for seed, entry in lexicon.compounds {
    players = 2 + seed % 3
    holder = seed / 3 % players
    round = Contest(seed, players, request: Request { choices: [entry], holder }).round
    usual = Contest(seed, players).round
    expect entry.is_among(round.words()) and Set.of(round.words()).size == 16
    if entry.is_among(usual.words()) {
      expect round == usual
    } else {
      halves = [entry.head, entry.tail].filter_map(word => round.words().find(word))
      expect round.hands[holder].has(halves[0]) and round.board.discs[halves[1]] is not none
      expect round.shooter == 0
    }
  }
}
