// The table and everything that's drawn on it.
import ./game
import ./layout
import ./motion { Disc }
import ./pucks
import ./screen
import ./surface { Surface }

pub view Stage() {
  <div class="stage">
    <svg id="table" viewBox={screen.view_box} role="img" aria-label="The table">
      <pucks.Finishes/>
      <g transform={screen.table_transform}>
        <Surface/>
        <pucks.Pucks board={game.board}/>
        if game.stage == :aiming { <ReadyPuck/> }
      </g>
    </svg>
  </div>
}

view ReadyPuck() {
  live word = game.board.word(game.shot.puck)

  <g class="ready">
    <pucks.Puck
      word={@word}
      disc={Disc { position: game.shot.start(), radius: layout.radius_for(@word) }}
    />
  </g>
}
