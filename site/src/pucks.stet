// The pucks on the table, loose or coupled.
import ./board { Board }
import ./layout
import ./motion { Disc }
import ./screen
import ./vector { Vector }
import ./couplings { Bond }

pub data Piece { word: Text, disc: Disc }

pub fn piece_at(word: Str, position: Vector) -> Piece {
  Piece { word, disc: Disc { position, radius: layout.radius_for(word) } }
}

pub fn piece_on(board: Board, puck: Int) -> Piece {
  Piece { word: board.word(puck), disc: board.disc(puck) }
}

pub view Pucks(board: Board) {
  for bond in board.couplings.bonds key bond.head { <NameTag board={board} bond={bond}/> }

  for puck, slot in board.discs key puck {
    if slot is not none and board.couplings.is_loose(puck) { <Puck piece={piece_on(board, puck)}/> }
  }

  for bond in board.couplings.bonds key bond.head {
    <Pair
      head={piece_on(board, bond.head)}
      tail={piece_on(board, bond.tail)}
      owner={bond.owner}
      points={board.points(bond)}
    />
  }
}

pub view Puck(piece: Piece) {
  live radius = piece.disc.radius

  <g
    class="puck letters-{piece.word.size}"
    data-word={piece.word}
    transform={screen.upright_at(piece.disc.position)}
  >
    <circle class="shadow" cy="4" r={@radius + 1.0}/>
    <circle class="rim" r={@radius - 0.5}/>
    <circle class="cap" r={@radius - 5.0}/>
    <circle class="gloss" r={@radius - 5.0}/>
    <text>{piece.word}</text>
  </g>
}

pub view Pair(head: Piece, tail: Piece, owner: Int, points: Int) {
  live from = head.disc.position
  live to = tail.disc.position

  <g class="pair seat-{owner}">
    <line class="neck" x1={@from.x} y1={@from.y} x2={@to.x} y2={@to.y}/>
    <Puck piece={head}/>
    <Puck piece={tail}/>
    <g class="clasp" transform={screen.upright_at(head.disc.edge_toward(tail.disc))}>
      <circle r="11"/>
      <text>"{points}"</text>
    </g>
  </g>
}

// A pair can stop either way round, so its word is written beside it. That goes under the pucks,
// where it can't hide one.
view NameTag(board: Board, bond: Bond) {
  live head = board.disc(bond.head)
  live tail = board.disc(bond.tail)
  live others = board.discs.filter_map(disc => disc).filter(disc => disc != @head and disc != @tail)
  live place = screen.room_beside(@head, @tail, @others)

  <text class="name-tag seat-{bond.owner}" transform={screen.upright_at(@place)}>
    {board.couplings.spelling(bond)}
  </text>
}

// The gradients that pucks.css refers to.
pub view Finishes() {
  <defs>
    <linearGradient id="steel" x2="0.5" y2="1">
      <stop offset="0" stop-color="#ffffff"/>
      <stop offset="0.5" stop-color="#aab1b8"/>
      <stop offset="1" stop-color="#596169"/>
    </linearGradient>
    <linearGradient id="gloss" x2="0.3" y2="1">
      <stop offset="0" stop-color="#ffffff" stop-opacity="0.3"/>
      <stop offset="0.5" stop-color="#ffffff" stop-opacity="0"/>
      <stop offset="1" stop-color="#3b200e" stop-opacity="0.16"/>
    </linearGradient>
  </defs>
}
