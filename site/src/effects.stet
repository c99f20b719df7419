// Brief flourishes on the table. effects.css animates each one from the moment that it's drawn.
import ./board { Board, Event }
import ./motion { Disc }
import ./pucks
import ./screen
import ./vector { Vector }

type Flourish =
  | new_word(spelling: Text, seat: Int, at: Vector)
  | crack(at: Vector)
  | lost_puck(word: Text, disc: Disc)

data Effect { key id: Int, flourish: Flourish }

var effects: List<Effect> = []
var next_id = 0

pub fn show(event: Event, board: Board) {
  match event {
    :coupled(bond, at) => play(:new_word(board.couplings.spelling(bond), bond.owner, at))
    :split(_, at) => play(:crack(at))
    :fell(puck, disc) | :swept(puck, disc) => play(:lost_puck(board.word(puck), disc))
    :knock(_, _, _) | :rail(_, _) => return
  }
}

pub fn clear() { @effects.clear() }

action play(flourish: Flourish) {
  overlap if running

  id = @next_id
  @next_id += 1
  @effects.push(Effect { id, flourish })
  await sleep(1700ms)
  @effects.retain(effect => effect.id != id)
}

pub view Effects() {
  for effect in @effects {
    match effect.flourish {
      :new_word(spelling, seat, at) => <NewWord spelling={spelling} seat={seat} at={at}/>
      :crack(at) => <Crack at={at}/>
      :lost_puck(word, disc) => <LostPuck word={word} disc={disc}/>
    }
  }
}

view NewWord(spelling: Str, seat: Int, at: Vector) {
  <g class="new-word seat-{seat}">
    <g transform={screen.upright_at(at)}><circle r="90"/></g>
    <g transform={screen.upright_at(screen.room_for_label(at))}><text>{spelling}</text></g>
  </g>
}

view Crack(at: Vector) {
  <g class="crack" transform={screen.upright_at(at)}>
    for ray in 0..10 {
      <path transform="rotate({ray * 36})" d="M 14 0 H {70 + ray % 2 * 30}" pathLength="1"/>
    }
  </g>
}

// It drifts on a little, in the way that it was going, as it drops out of sight.
view LostPuck(word: Str, disc: Disc) {
  live drift = if disc.is_moving() { Vector {}.toward(disc.velocity) * 36.0 } else { Vector {} }

  <g transform="translate({disc.position.x} {disc.position.y})">
    <g class="lost" style.translate="{@drift.x}px {@drift.y}px">
      <pucks.Puck piece={pucks.piece_at(word, Vector {})}/>
    </g>
  </g>
}
