// The card that appears when a round ends. It lies at the players' end, away from the pucks.
import ./daily
import ./daily_results { DailyResults }
import ./navigation
import ./shown
import ./wording

pub view Results() {
  <section class="results" aria-label="Results">
    if daily.sitting is some(sitting) {
      <DailyResults key={sitting.puzzle.date} puzzle={sitting.puzzle}/>
    } else if shown.contest.is_over() {
      <FinalScores/>
    } else {
      <RoundScores/>
    }
  </section>
}

view RoundScores() {
  <h2>"End of round {shown.contest.round_number()}"</h2>
  <ul>
    for seat, player in shown.lineup key seat {
      <li class="seat-{seat}"><span>{player.name}</span> <b>"+{shown.round.points(seat)}"</b></li>
    }
  </ul>
  <button class="primary" autofocus on.click={navigation.start_next_round()}>"Next round"</button>
}

view FinalScores() {
  live winners = shown.contest.leaders()

  <h2 class="verdict">{wording.verdict(@winners.map(seat => shown.lineup[seat].name))}</h2>
  <ul>
    for seat, player in shown.lineup key seat {
      <li class="seat-{seat}">
        <span>{player.name}</span>
        <b>"{shown.contest.total(seat)}"</b>
        <small>{shown.contest.scores(seat).map(points => "{points}").join(" + ")}</small>
      </li>
    }
  </ul>
  <button class="primary" autofocus on.click={navigation.start_game(shown.lineup)}>
    "Play again"
  </button>
}
