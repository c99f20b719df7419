// The line above the table, which says what the last shot did and what happens next.
import ./aiming
import ./daily
import ./game
import ./wording

pub view News() {
  <p class="news" role="status">
    <span class="last-shot">
      if daily.was_date_refused { "There's no table for that date." } else { {game.last_shot} }
    </span>
    " "
    if game.stage == :aiming { <b class="seat-{game.shooter}">{prompt()}</b> }
  </p>
}

fn prompt() -> Text {
  if daily.next_par_shot is some(shot) {
    return "Next: {game.board.word(shot.puck)}, position {shot.lane}, "
      + "aim {wording.aim(shot.angle)}, power {shot.power}%."
  }

  name = game.player.name
  if not aiming.can_aim { return "Over to {name}, lining up a shot…" }
  turn = if game.lineup.count(player => player.control == :person) == 1 {
    "Your turn"
  } else {
    "Over to {name}"
  }

  if game.last_shot.is_empty() {
    return "{turn}. Pick a word, pull back on the table and let go."
  }

  if game.round.hands.sum(hand => hand.size) == 1 {
    "{turn}, for the last puck."
  } else {
    "{turn}."
  }
}
