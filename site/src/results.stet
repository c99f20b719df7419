// The card that appears when a round ends. It lies at the players' end, away from the pucks.
import ./daily
import ./daily_results { DailyResults }
import ./game
import ./wording

pub view Results() {
  <section class="results" aria-label="Results">
    if daily.sitting is some(sitting) {
      <DailyResults key={sitting.puzzle.date} puzzle={sitting.puzzle}/>
    } else if game.contest.is_over() {
      <FinalScores/>
    } else {
      <RoundScores/>
    }
  </section>
}

view RoundScores() {
  <h2>"End of round {game.contest.round_number()}"</h2>
  <ul>
    for seat, player in game.lineup key seat {
      <li class="seat-{seat}"><span>{player.name}</span> <b>"+{game.round.points(seat)}"</b></li>
    }
  </ul>
  <button class="primary" autofocus on.click={game.start_next_round()}>"Next round"</button>
}

view FinalScores() {
  live winners = game.contest.leaders()

  <h2 class="verdict">{wording.verdict(@winners.map(seat => game.lineup[seat].name))}</h2>
  <ul>
    for seat, player in game.lineup key seat {
      <li class="seat-{seat}">
        <span>{player.name}</span>
        <b>"{game.contest.total(seat)}"</b>
        <small>{game.contest.scores(seat).map(points => "{points}").join(" + ")}</small>
      </li>
    }
  </ul>
  <button class="primary" autofocus on.click={game.start(game.lineup)}>"Play again"</button>
}
