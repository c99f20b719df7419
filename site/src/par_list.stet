// The shots that score par, as the sliders would show them.
import ./aiming
import ./daily
import ./puzzle { Puzzle }
import ./shown
import ./wording

pub view ParList(puzzle: Puzzle) {
  <ol class="par-list" aria-label="Par's shots">
    for number, shot in puzzle.par_shots key number {
      <li
        aria-current={
          daily.is_showing_par and shown.stage != :over and aiming.shot.puck == shot.puck
        }
      >
        <b>"{number + 1}. {puzzle.opening.board.word(shot.puck)}"</b>
        " "<span>"Position {shot.lane}"</span>
        " "<span>"Aim {wording.aim(shot.angle)}"</span>
        " "<span>"Power {shot.power}%"</span>
      </li>
    }
  </ol>
}
