// The pucks on the table, loose or coupled.
import ./board { Board }
import ./couplings { Bond }
import ./motion { Disc }
import ./screen

pub view Pucks(board: Board) {
  for puck, slot in board.discs key puck {
    disc = slot else continue
    if board.couplings.is_loose(puck) { <Puck word={board.word(puck)} disc={disc}/> }
  }

  for bond in board.couplings.bonds key bond.head { <Pair board={board} bond={bond}/> }
}

pub view Puck(word: Str, disc: Disc) {
  <g class="puck letters-{word.size}" data-word={word} transform={screen.upright_at(disc.position)}>
    <circle class="shadow" cy="4" r={disc.radius + 1.0}/>
    <circle class="rim" r={disc.radius - 0.5}/>
    <circle class="cap" r={disc.radius - 5.0}/>
    <circle class="gloss" r={disc.radius - 5.0}/>
    <text>{word}</text>
  </g>
}

view Pair(board: Board, bond: Bond) {
  live head = board.disc(bond.head)
  live tail = board.disc(bond.tail)

  <g class="pair seat-{bond.owner}" data-compound={board.couplings.spelling(bond)}>
    <line
      class="neck"
      x1={@head.position.x}
      y1={@head.position.y}
      x2={@tail.position.x}
      y2={@tail.position.y}
    />
    <Puck word={board.word(bond.head)} disc={@head}/>
    <Puck word={board.word(bond.tail)} disc={@tail}/>
    <g class="clasp" transform={screen.upright_at(board.clasp(bond))}>
      <circle r="12"/>
      <text>"{board.points(bond)}"</text>
    </g>
  </g>
}

// The gradients that pucks.css refers to.
pub view Finishes() {
  <defs>
    <linearGradient id="steel" x2="0.5" y2="1">
      <stop offset="0" stop-color="#ffffff"/>
      <stop offset="0.5" stop-color="#aab1b8"/>
      <stop offset="1" stop-color="#596169"/>
    </linearGradient>
    <linearGradient id="gloss" x2="0.3" y2="1">
      <stop offset="0" stop-color="#ffffff" stop-opacity="0.3"/>
      <stop offset="0.5" stop-color="#ffffff" stop-opacity="0"/>
      <stop offset="1" stop-color="#3b200e" stop-opacity="0.16"/>
    </linearGradient>
  </defs>
}
