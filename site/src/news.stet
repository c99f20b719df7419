// The line above the table, which says what the last shot did and what happens next.
import ./aiming
import ./daily
import ./shown
import ./wording

pub view News() {
  <p class="news" role="status">
    <span class="last-shot">
      if daily.was_date_refused { "There's no table for that date." } else { {shown.last_shot} }
    </span>
    " "
    if shown.stage == :aiming { <b class="seat-{shown.shooter}">{prompt()}</b> }
  </p>
}

fn prompt() -> Text {
  if daily.next_par_shot is some(shot) {
    return "Next: {shown.board.word(shot.puck)}, position {shot.lane}, "
      + "aim {wording.aim(shot.angle)}, power {shot.power}%."
  }

  name = shown.player.name
  if not aiming.can_aim { return "Over to {name}, lining up a shot…" }
  turn = if shown.lineup.count(player => player.control == :person) == 1 {
    "Your turn"
  } else {
    "Over to {name}"
  }

  if shown.last_shot.is_empty() {
    return "{turn}. Pick a word, pull back on the table and let go."
  }

  if shown.round.hands.sum(hand => hand.size) == 1 {
    "{turn}, for the last puck."
  } else {
    "{turn}."
  }
}
