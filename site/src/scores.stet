// A card for each player, with their score, their compounds and the words that they still hold.
import ./address
import ./daily
import ./game

pub view Scores() {
  <div class="scores" class.is-daily={daily.is_open}>
    for seat, player in game.lineup key seat { <Card seat={seat} name={player.name}/> }
    if daily.is_open { <DailyTools/> }
  </div>
}

view DailyTools() {
  <div class="daily-tools">
    if daily.is_showing_par {
      if game.stage != :over {
        <button class="small" autofocus on.click={game.stop_par()}>"Stop"</button>
      }
    } else if daily.is_practice {
      <span class="badge primary">"Practice"</span>
    }
    <button class="small" on.click={address.go_to_game()}>"Back to game"</button>
  </div>
}

view Card(seat: Int, name: Str) {
  live is_playing = game.stage != :over
  live pending = game.round.points(seat)

  <section
    class="player seat-{seat}"
    aria-label={name}
    aria-current={@is_playing and game.shooter == seat}
  >
    <h2>{name}</h2>
    <p class="score">
      if daily.is_open {
        <b class="total">"{@pending}"</b>
      } else {
        <b class="total">"{game.contest.total(seat)}"</b>
        if @is_playing and @pending > 0 { <span class="pending">"+{@pending}"</span> }
      }
    </p>
    <ul aria-label="Compounds">
      for bond in game.round.bonds_of(seat) key bond.head {
        <li>"{game.board.couplings.spelling(bond)} "<b>"{game.board.points(bond)}"</b></li>
      }
    </ul>
    if not daily.is_open {
      <p class="held">{game.round.hands[seat].map(puck => game.board.word(puck)).join(" · ")}</p>
    }
  </section>
}
