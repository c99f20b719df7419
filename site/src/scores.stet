// A card for each player, with their score, their compounds and the words that they still hold.
import ./address
import ./daily
import ./navigation
import ./shown

pub view Scores() {
  <div class="scores" class.is-daily={daily.is_open}>
    for seat, player in shown.lineup key seat { <Card seat={seat} name={player.name}/> }
    if daily.is_open { <DailyTools/> }
  </div>
}

view DailyTools() {
  <div class="daily-tools">
    if daily.is_showing_par {
      if shown.stage != :over {
        <button class="small" autofocus on.click={navigation.stop_par()}>"Stop"</button>
      }
    } else if daily.is_practice {
      <span class="badge primary">"Practice"</span>
    }
    <button class="small" on.click={address.go_to_game()}>"Back to game"</button>
  </div>
}

view Card(seat: Int, name: Str) {
  live is_playing = shown.stage != :over
  live pending = shown.round.points(seat)

  <section
    class="player seat-{seat}"
    aria-label={name}
    aria-current={@is_playing and shown.shooter == seat}
  >
    <h2>{name}</h2>
    <p class="score">
      if daily.is_open {
        <b class="total">"{@pending}"</b>
      } else {
        <b class="total">"{shown.contest.total(seat)}"</b>
        if @is_playing and @pending > 0 { <span class="pending">"+{@pending}"</span> }
      }
    </p>
    <ul aria-label="Compounds">
      for bond in shown.round.bonds_of(seat) key bond.head {
        <li>"{shown.board.couplings.spelling(bond)} "<b>"{shown.board.points(bond)}"</b></li>
      }
    </ul>
    if not daily.is_open {
      <p class="held">{shown.round.hands[seat].map(puck => shown.board.word(puck)).join(" · ")}</p>
    }
  </section>
}
