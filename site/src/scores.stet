// A card for each player, with their score, their compounds and the words that they still hold.
import ./game

pub view Scores() {
  <div class="scores">
    for seat, player in game.lineup key seat { <Card seat={seat} name={player.name}/> }
  </div>
}

view Card(seat: Int, name: Str) {
  live is_playing = game.stage != :over
  live pending = game.round.points(seat)

  <section
    class="player seat-{seat}"
    aria-label={name}
    aria-current={@is_playing and game.shooter == seat}
  >
    <h2>{name}</h2>
    <p class="score">
      <b class="total">"{game.contest.total(seat)}"</b>
      if @is_playing and @pending > 0 { <span class="pending">"+{@pending}"</span> }
    </p>
    <ul aria-label="Compounds">
      for bond in game.round.bonds_of(seat) key bond.head {
        <li>"{game.board.couplings.spelling(bond)} "<b>"{game.board.points(bond)}"</b></li>
      }
    </ul>
    <p class="held">{game.round.hands[seat].map(puck => game.board.word(puck)).join(" · ")}</p>
  </section>
}
