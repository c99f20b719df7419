// A whole game, which is several rounds with fresh words in each.
import json { Json }
import random
import ./deal { Request }
import ./round { Round }
import ./shot { Shot }
import ./turn { Turn }

pub type PlayerCount = Int where 2 <= it <= 4

pub type Contest {
  pub readonly seed: Int,
  pub readonly player_count: PlayerCount,
  pub readonly round: Round,
  earlier_scores: List<List<Int>> = [],  // There's a list for each round, with each seat's points.
}
  // The round has the game's own players, so every compound counts for one of them.
  claim @round.hands.size == @player_count and @round.idle_seats == 0
  claim @earlier_scores.size < rounds_for(@player_count)
  claim every points in @earlier_scores { points.size == @player_count }

pub Contest is Json

pub fn Contest.new(seed: Int, player_count: PlayerCount, request: Request? = none) -> Contest {
  claim result.is_dealt_for(request)
  claim result.round_number() == 1 and result.round.shooter == 0
  claim result.seed == seed and result.player_count == player_count

  Contest { seed, player_count, round: deal_round(seed, player_count, 0, request) }
}

// The round has both halves of a compound that was asked for, by chance or because it was dealt in.
spec fn Contest.is_dealt_for(self, request: Request?) -> Bool {
  asked = request else return @has_usual_deal()
  offers_a_choice(@round, asked) and (@has_usual_deal() or @round.grants(asked))
}

spec fn offers_a_choice(round: Round, request: Request) -> Bool {
  any entry in request.choices { entry.is_among(round.words()) }
}

// A deal depends only on these, so a game that's reloaded has the same rounds to come.
fn deal_round(
  seed: Int,
  player_count: PlayerCount,
  earlier_rounds: Int,
  request: Request?,
) -> Round {
  claim if request is some(asked) { offers_a_choice(result, asked) }

  var rng = random.stream(seed, earlier_rounds)
  first_seat = earlier_rounds % player_count
  usual = Round(edit rng, player_count, first_seat)
  asked = request else return usual
  if asked.choices.any(entry => entry.is_among(usual.words())) { return usual }
  Round(edit rng, player_count, first_seat, request: request)
}

// Whether the round is just as the seed deals it, with nothing dealt in.
pub spec fn Contest.has_usual_deal(self) -> Bool {
  identical(@round, deal_round(@seed, @player_count, @earlier_scores.size, none))
}

// Other files can change the round only by playing it, and so can't deal it again.
pub fn Contest.play(edit self, shot: Shot) -> Turn { turn.play(edit @round, shot) }

spec fn rounds_for(player_count: PlayerCount) -> Int {
  if player_count == 3 { 3 } else { 4 }
}

// The last shot of a round can't be answered, so everyone gets it equally often.
pub fn Contest.round_count(self) -> Int {
  claim result > 0 and result % @player_count == 0
  claim result == rounds_for(@player_count)

  if @player_count == 3 { 3 } else { 4 }
}

pub fn Contest.round_number(self) -> Int { @earlier_scores.size + 1 }

pub fn Contest.next_first_seat(self) -> Int { @round_number() % @player_count }

pub fn Contest.is_over(self) -> Bool {
  claim result == (@round.stage == :over and @earlier_scores.size + 1 >= rounds_for(@player_count))

  @round.stage == :over and @round_number() == @round_count()
}

// A player's points in each round that has ended.
pub fn Contest.scores(self, seat: Int) -> List<Int> {
  claim result
    == @earlier_scores.map(points => points[seat])
      + if @round.stage == :over { [@round.points(seat)] } else { [] }

  var scores = @earlier_scores.map(points => points[seat])
  if @round.stage == :over { scores.push(@round.points(seat)) }
  scores
}

pub fn Contest.total(self, seat: Int) -> Int {
  claim result
    == @earlier_scores.sum(points => points[seat])
      + if @round.stage == :over { @round.points(seat) } else { 0 }

  @scores(seat).sum()
}

// Does nothing unless a round has ended and there's another to play.
pub fn Contest.start_next_round(edit self, request: Request? = none) {
  // Nobody gains or loses a point between rounds.
  claim every seat in 0..@player_count {
    if @total(seat) returns now {
      if (old self).total(seat) returns was { now == was }
    }
  }

  claim if old @round.stage != :over or old @is_over() {
    identical(self, old self)
  } else {
    @round_number() == old @round_number() + 1
      and @round.stage == :aiming
      and @round.shooter == old @round_number() % @player_count
      and @is_dealt_for(request)
  }

  if @round.stage != :over or @is_over() { return }
  @earlier_scores.push(List.filled_by(@player_count, seat => @round.points(seat)))
  @round = deal_round(@seed, @player_count, @earlier_scores.size, request)
}

// The seats with the highest total. Players who tie share the lead.
pub fn Contest.leaders(self) -> List<Int> {
  claim every seat in 0..@player_count {
    result.has(seat) == every rival in 0..@player_count { @total(rival) <= @total(seat) }
  }

  // Nobody else is named, and nobody twice.
  claim every seat in result { 0 <= seat < @player_count and result.count_of(seat) == 1 }

  highest_of(List.filled_by(@player_count, seat => @total(seat)))
}

fn highest_of(totals: [Int]) -> List<Int> {
  claim every seat in 0..totals.size {
    result.has(seat) == totals.all(other => other <= totals[seat])
  }

  List
    .filled_by(totals.size, seat => seat)
    .filter(seat => totals.all(other => other <= totals[seat]))
}
