// One round: the players take turns until their hands are empty.
import json { Json }
import random { Rng }
import ./board { Board, Event }
import ./couplings { Bond }
import ./deal { Deal, Request }
import ./fair_play { extends, is_fair, is_robbed, is_short }
import ./layout
import ./lexicon { Compound }
import ./motion { Disc }
import ./shot { Shot }
import ./vector { Vector }

pub type Stage = aiming | sliding | over
pub Stage is Json

pub type Round {
  pub readonly board: Board,
  pub readonly hands: List<List<Int>>,
  pub readonly shooter: Int,
  pub readonly stage: Stage = :aiming,
  // These come after the hands. They own compounds, and never shoot.
  pub readonly idle_seats: Int = 0,
}
  claim 0 <= @shooter < @hands.size and 0 <= @idle_seats <= 1
  // Every compound is some player's.
  claim every bond in @board.couplings.bonds { 0 <= bond.owner < @hands.size + @idle_seats }
  // No puck is in two hands, or in a hand and on the table.
  claim every puck: Int {
    deal.times_held(@hands, puck) <= if @board.discs.get(puck) is some(none) { 1 } else { 0 }
  }
  // This says the same, in a form that can be tested as a saved round is read.
  // allow(slow-guard): a round has 16 pucks
  claim every hand in @hands {
    every puck in hand {
      @board.discs.get(puck) is some(none) and deal.times_held(@hands, puck) <= 1
    }
  }
  // Everyone gets as many shots, and the round ends only when every puck has been played.
  // allow(slow-guard): there are four hands at most
  claim are_in_turn(@hands, if @stage == :sliding { @shooter + 1 } else { @shooter })
  claim if @stage == :aiming { not @hands[@shooter].is_empty() }
  claim if @stage == :over {
    every hand in @hands { hand.is_empty() }
  }

pub Round is Json

// Going round from the next to shoot, the hands never get larger, and differ by one puck at most.
spec fn are_in_turn(hands: [List<Int>], next: Int) -> Bool {
  every one in 0..hands.size {
    every other in one + 1..hands.size {
      if one < next <= other {
        hands[one].size <= hands[other].size <= hands[one].size + 1
      } else {
        hands[other].size <= hands[one].size <= hands[other].size + 1
      }
    }
  }
}

pub fn Round.new(
  edit rng: Rng,
  player_count: Int,
  first_seat: Int,
  request: Request? = none,
) -> Round {
  require 0 <= first_seat < player_count
  claim if request is some(asked) { result.grants(asked) }
  claim result.stage == :aiming and result.shooter == first_seat
  claim result.idle_seats == 0
  claim result.hands.size == player_count and result.board.couplings.bonds.is_empty()
  claim every hand in result.hands { hand.size * player_count == 12 }

  // Each of the 16 pucks starts in just one place, which is the table for four of them.
  claim result.board.discs.size == 16 and result.board.discs.count(disc => disc is not none) == 4
  claim every puck in 0..16 {
    deal.times_held(result.hands, puck) == if result.board.discs[puck] is none { 1 } else { 0 }
  }

  // Nobody is dealt a puck whose only partners are out of the round.
  claim every puck in 0..16 {
    any other in 0..16 {
      other != puck
        and lexicon.are_partners(result.board.word(puck), result.board.word(other))
        and (result.board.discs[other] is not none or result.hands.any(hand => hand.has(other)))
    }
  }

  Deal { couplings, opening, hands } =
    take deal.deal(edit rng, player_count, first_seat, request: request)
  var board = Board(couplings)

  // Each opening puck has a strip of the table to itself, so none is hidden or touches another.
  var distances = [470.0, 570.0, 670.0, 770.0]
  rng.shuffle(edit distances)
  strip = layout.width / F64(deal.opening_count)
  for i, puck in opening {
    invariant board.discs.count(disc => disc is not none) == i
    invariant every other in 0..16 { (board.discs[other] is not none) == opening[..i].has(other) }

    prove opening.count_of(puck) <= 1
    prove not opening[..i].has(puck)
    board.place(puck, Vector { x: distances[i] + 50.0 * rng.float(), y: strip * (F64(i) + 0.5) })
  }

  prove every puck in 0..16 {
    board.discs[puck] is not none or hands.any(hand => hand.has(puck))
  } by {
    is_in_a_hand(hands, puck)
  }

  proof says_the_same(hands, board.discs)
  Round { board, hands, shooter: first_seat }
}

// One player has every shot, on a table where a rival may already have compounds.
pub fn Round.solo(take board: Board, take hand: List<Int>) -> Round {
  require not hand.is_empty()

  // allow(slow-guard): a round has 16 pucks
  require every puck in hand {
    board.discs.get(puck) is some(none) and hand.count(held => held == puck) == 1
  }

  require every bond in board.couplings.bonds { 0 <= bond.owner <= 1 }

  Round { board, hands: [hand], shooter: 0, idle_seats: 1 }
}

pub fn Round.hand(self) -> [Int] { @hands[@shooter] }
pub fn Round.words(self) -> [Text] { @board.couplings.words }

// Whether this seat holds the entry's first half, and its second half is on the table.
pub spec fn Round.is_set_up(self, entry: Compound, seat: Int) -> Bool {
  0 <= seat < @hands.size
    and (any puck in @hands[seat] { @words().get(puck) == entry.head })
    and any puck in 0..@words().size {
      @words()[puck] == entry.tail and @board.discs[puck] is not none
    }
}

// Whether the compound that was dealt first is one of those asked for, and is set up for the
// holder.
pub spec fn Round.grants(self, request: Request) -> Bool {
  @board.couplings.dealt().first() is some(first)
    and request.choices.has(first)
    and @is_set_up(first, request.holder)
}

// Returns false, and changes nothing, unless the table is ready and the puck is the shooter's.
pub fn Round.slide(edit self, shot: Shot) -> Bool {
  claim result == (old @stage == :aiming and (old @hands)[old @shooter].has(shot.puck))
  claim if result { @stage == :sliding } else { identical(self, old self) }
  claim @shooter == old @shooter and @board.couplings == old @board.couplings

  // The played puck leaves the shooter's hand, and every other puck stays in the hand that it's in.
  claim if result {
    @hands == (old @hands).with_item_at(@shooter, (old @hand()).filter(puck => puck != shot.puck))
  }

  // It sets off from the shot's start, at the shot's speed, and nothing else on the table changes.
  spec launched = Disc {
    position: shot.start(),
    velocity: shot.velocity(),
    radius: layout.radius_for(old @board.word(shot.puck)),
  }

  claim if result {
    identical(@board.discs, (old @board.discs).with_item_at(shot.puck, some(launched)))
  }

  if @stage != :aiming or not @hand().has(shot.puck) { return false }
  proof shrinks_by_one(@hands, @shooter, shot.puck)
  @hands[@shooter].retain(puck => puck != shot.puck)
  @board.place(shot.puck, shot.start(), velocity: shot.velocity())
  @stage = :sliding
  proof says_the_same(@hands, @board.discs)
  true
}

// The claim that a reader tests follows from the one about every puck.
proof fn says_the_same(hands: [List<Int>], discs: [Disc?]) {
  require every puck: Int {
    deal.times_held(hands, puck) <= if discs.get(puck) is some(none) { 1 } else { 0 }
  }

  claim every hand in hands {
    every puck in hand {
      discs.get(puck) is some(none) and deal.times_held(hands, puck) <= 1
    }
  }
}

proof fn is_in_a_hand(hands: [List<Int>], puck: Int) {
  claim if deal.times_held(hands, puck) > 0 { hands.any(hand => hand.has(puck)) }
}

// No puck is held twice, so playing one takes just one from the hand.
proof fn shrinks_by_one(hands: [List<Int>], seat: Int, puck: Int) {
  require 0 <= seat < hands.size, hands[seat].has(puck), deal.times_held(hands, puck) <= 1
  claim hands[seat].filter(other => other != puck).size == hands[seat].size - 1
}

// Moves a shot on by one step of time. Once everything has stopped, the turn passes.
pub fn Round.step(edit self, edit events: List<Event>) {
  claim if old @stage != :sliding { identical(self, old self) and identical(events, old events) }
  claim @hands == old @hands and extends(events, old events)
  claim is_fair(old @board, @board, old @shooter, events, (old events).size)
  claim not is_robbed(old @board, @board, events, (old events).size)

  // The turn goes to the next seat, but only once the table is still and has been swept.
  claim if @stage == :sliding { @shooter == old @shooter and not @board.is_still() }
  claim if old @stage == :sliding and @stage != :sliding {
    @shooter == (old @shooter + 1) % @hands.size
      and @board.is_still()
      and every puck in 0..@board.discs.size { not is_short(@board, puck) }
  }

  if @stage != :sliding { return }
  @board.step(@shooter, edit events)
  if not @board.is_still() { return }
  @board.sweep(edit events)
  @shooter = (@shooter + 1) % @hands.size
  @stage = if @hands[@shooter].is_empty() { :over } else { :aiming }
}

// Plays out the shot that's under way, all at once.
pub fn Round.settle(edit self) -> List<Event> {
  claim @stage != :sliding and @hands == old @hands
  claim if old @stage == :sliding { @shooter == (old @shooter + 1) % @hands.size }
  claim is_fair(old @board, @board, old @shooter, result, 0)

  var events = List<Event>()
  while @stage == :sliding {
    invariant is_fair(old @board, @board, old @shooter, events, 0)
    invariant if old @stage == :sliding {
      @shooter == if @stage == :sliding { old @shooter } else { (old @shooter + 1) % @hands.size }
    }

    invariant if @stage == :sliding { old @stage == :sliding }

    @step(edit events)
  }

  events
}

pub fn Round.bonds_of(self, seat: Int) -> List<Bond> {
  @board.couplings.bonds.filter(bond => bond.owner == seat)
}

// What the player would score if the round ended now.
pub fn Round.points(self, seat: Int) -> Int {
  claim result
    == @board.couplings.bonds.sum(bond => if bond.owner == seat { @board.points(bond) } else { 0 })

  @bonds_of(seat).sum(bond => @board.points(bond))
}
