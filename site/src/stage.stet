// The table and everything that's drawn on it.
import ./game
import ./pucks
import ./screen
import ./surface { Surface }

pub view Stage() {
  <div class="stage">
    <svg id="table" viewBox={screen.view_box} role="img" aria-label="The table">
      <pucks.Finishes/>
      <g transform={screen.table_transform}>
        <Surface/>
        <pucks.Pucks board={game.board}/>
      </g>
    </svg>
  </div>
}
