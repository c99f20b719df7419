// A game between shots, which is what a reload goes on from.
//
// It has the table itself, and not just the seed and the shots. Those would replay as some other
// game once the word list or the physics had changed.
import json { Json }
import ./board { Event }
import ./contest { Contest }
import ./deal { Request }
import ./layout
import ./players { Lineup, Player }
import ./shot { Shot }
import ./wanted { Counts, Wanted, choose, is_complete, is_formed, is_well_chosen, lacking }

// Reading one tests its claims and those of the types in it, which have the brief's rules.
pub type Checkpoint {
  pub readonly lineup: Lineup,
  pub readonly contest: Contest,
  pub readonly last_shot: Text = "",  // What the last shot of this round did, in words.
  pub readonly wanted: Wanted? = none,
  // Friends may be playing the same seed, so the word book mustn't change its deals. An older save
  // doesn't say, and is taken to be one of those.
  is_seed_shared: Bool = true,
}
  claim @lineup.size == @contest.player_count
  // No shot is ever saved half played.
  claim @contest.round.stage != :sliding
  // allow(slow-guard): a round has 16 pucks
  claim if @wanted is some(wanted) { wanted.entry().is_among(@contest.round.words()) }

// Its slot has a reader of its own, and so doesn't put it in saved/.
pub Checkpoint is Json { is_saved = true }

pub fn Checkpoint.new(
  take lineup: Lineup,
  seed: Int,
  is_seed_shared: Bool,
  counts: Counts,
) -> Checkpoint {
  claim result.begins_well(counts) and result.is_seed_shared == is_seed_shared

  // Friends who share a seed are dealt the same, whatever their word books have.
  claim if is_seed_shared { identical(result.contest, Contest(seed, (old lineup).size)) }

  contest = Contest(seed, lineup.size, request: request_for(lineup, 0, is_seed_shared, counts))
  Checkpoint {
    wanted: choose(contest.round.board.couplings, counts),
    contest,
    lineup,
    is_seed_shared,
  }
}

// Asks for a compound that the word book lacks, for the first person to shoot.
fn request_for(lineup: Lineup, first_seat: Int, is_seed_shared: Bool, counts: Counts) -> Request? {
  if is_seed_shared { return none }
  choices = lacking(counts)
  if choices.is_empty() { return none }
  Request { choices, holder: first_person(lineup, first_seat) }
}

fn first_person(lineup: Lineup, first_seat: Int) -> Int {
  require 0 <= first_seat < lineup.size
  claim 0 <= result < lineup.size
  claim every seat in 0..lineup.size {
    is_first_person(lineup, first_seat, seat) == (seat == result)
  }

  for turn in 0..lineup.size {
    seat = (first_seat + turn) % lineup.size
    if lineup[seat].control == :person { return seat }
  }

  first_seat
}

// A round wants nothing only if the book is complete, or its deal is everyone's.
spec fn Checkpoint.begins_well(self, counts: Counts) -> Bool {
  is_well_chosen(@wanted, @contest.round.words(), counts)
    and (@wanted is not none or @is_seed_shared or is_complete(counts))
    and (@contest.has_usual_deal() or @is_set_up_for_wanted())
}

// The first person to shoot can slide the wanted compound's first half into its second.
spec fn Checkpoint.is_set_up_for_wanted(self) -> Bool {
  @wanted is some(wanted) and every seat in 0..@lineup.size {
    if is_first_person(@lineup, @contest.round.shooter, seat) {
      @contest.round.is_set_up(wanted.entry(), seat)
    }
  }
}

// If every seat is the computer's, the first shooter counts as that person.
spec fn is_first_person(lineup: [Player], first_seat: Int, seat: Int) -> Bool {
  if lineup.all(player => player.control != :person) { return seat == first_seat }
  lineup[seat].control == :person and every other in 0..lineup.size {
    if lineup[other].control == :person {
      (seat - first_seat).floor_mod(lineup.size) <= (other - first_seat).floor_mod(lineup.size)
    }
  }
}

// Plays a shot to its end, all at once.
pub fn Checkpoint.play(edit self, shot: Shot) -> List<Event> {
  require @contest.round.stage == :aiming, @contest.round.hand().has(shot.puck)
  spec was = old @contest.round

  // The shot counts once: just its puck has been played, and the turn has passed by one seat.
  claim @contest.round.hands
    == was.hands.with_item_at(was.shooter, was.hand().filter(puck => puck != shot.puck))
  claim @contest.round.shooter == (was.shooter + 1) % @lineup.size
  claim @lineup == old @lineup and @contest.seed == old @contest.seed
  claim @contest.round_number() == old @contest.round_number()
    and @is_seed_shared == old @is_seed_shared

  // The same compound is wanted, and only a person's shot can find it.
  claim @wanted?.entry() == old @wanted?.entry()
  claim if old @wanted is some(sought) {
    @wanted?.is_found
      == (sought.is_found
        or (@lineup[was.shooter].control == :person
          and is_formed(sought.entry(), was.words(), result)))
  }

  played = @contest.play(shot)
  played.record(@lineup, edit @last_shot, edit @wanted)
  played.events
}

// Does nothing unless a round has ended and there's another to play.
pub fn Checkpoint.start_next_round(edit self, counts: Counts) {
  claim if @contest.round_number() == old @contest.round_number() {
    identical(self, old self)
  } else {
    @begins_well(counts) and @is_seed_shared == old @is_seed_shared
  }

  if @contest.round.stage != :over or @contest.is_over() { return }
  request = request_for(@lineup, @contest.next_first_seat(), @is_seed_shared, counts)
  @contest.start_next_round(request: request)
  @wanted = choose(@contest.round.board.couplings, counts)
  @last_shot = ""
}

// Whatever is wanted, a shot does to the table, the owners and the scores just what it does in a
// bare contest, which knows nothing of that. This is only here to be proved.
pub fn wanting_changes_no_shot(take game: Checkpoint, shot: Shot) -> ProofOnly<Bool> {
  require game.contest.round.stage == :aiming, game.contest.round.hand().has(shot.puck)
  claim result

  var bare = copy game.contest
  _ = bare.play(shot)

  // The page draws the shot by sliding the round itself.
  var drawn = copy game.contest.round
  _ = drawn.slide(shot)
  _ = drawn.settle()
  prove identical(bare.round, drawn)

  _ = game.play(shot)
  proof_only(identical(game.contest, bare) and identical(game.contest.round, drawn))
}

pub fn from_text(text: Str) -> Checkpoint? {
  checkpoint = try json.try_decode<Checkpoint>(text)
  if checkpoint.is_believable() { checkpoint } else { none }
}

// The claims say nothing of points, where a wild number could overflow a total.
fn Checkpoint.is_believable(self) -> Bool {
  most_points = layout.Zone.brink.points * deal.puck_count / 2
  for seat in 0..@lineup.size {
    if not @contest.scores(seat).all(points => 0 <= points <= most_points) { return false }
  }

  @contest.round.board.is_believable()
}
