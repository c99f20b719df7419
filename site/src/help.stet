// The dialog that explains the game.
import widgets/dialog
import widgets/shortcuts
import ./keys
import ./layout
import ./pucks
import ./screen
import ./vector { Vector }

pub view Help(on.close) {
  <dialog.Dialog class="help" aria-label="How to play" on.close={on.close()}>
    <h2 tabindex="-1" autofocus>"How to play"</h2>
    <ol>
      <Lesson title="Slide" picture="A puck marked sun slides toward one marked flower.">
        view drawing() {
          <Loose word="sun" x={95.0}/><Trail x={50.0}/><Loose word="flower" x={240.0}/>
        }
        "Pick a word, pull back anywhere on the table and let go. To start from somewhere else, tap behind the red line."
      </Lesson>
      <Lesson title="Couple" picture="They couple as a red sunflower.">
        view drawing() { <Coupled head="sun" tail="flower" x={110.0} seat={0}/> }
        "Two loose pucks that make a word in the word book couple when they touch. If both orders are compounds, the faster word leads. The compound belongs to whoever made the shot."
      </Lesson>
      <Lesson title="Steal" picture="A pot has knocked the sun away, and made a blue flowerpot.">
        view drawing() {
          <Coupled head="flower" tail="pot" x={55.0} seat={1}/>
          <Trail x={215.0}/>
          <Loose word="sun" x={260.0}/>
        }
        "A hard hit from another puck splits a compound. Hit one half with a partner of its own, and that half is yours."
      </Lesson>
    </ol>
    <p>
      <b>"Scoring. "</b>
      "When the last puck of a round has stopped, each compound scores 1, 2, 3 or 5, by the zone that its gold clasp is in. "
      "Loose pucks score nothing. Whatever goes off the end, or stops short of the red line, is out."
    </p>
    <p>
      <b>"Hints. "</b>
      "A gold dot marks a word that has a partner on the table, and that partner glows when you pick the word."
    </p>
    <p>
      <b>"Wanted. "</b>
      "Each round, and each daily attempt, names a compound that your word book lacks and that its pucks can make. "
      "It's found once a person makes it, even if it doesn't last, and it scores like any other. "
      "One is dealt in if need be, except to a daily table or a game with a seed in its address, which are the same for everyone. "
      "A round that has none, as when your book is complete, plays as usual."
    </p>
    <p>
      <b>"Daily. "</b>
      "Each date has a table for one player, the same for everyone. You have eight shots, and score your compounds' points less Webster's, who starts with two and never shoots. "
      "Your first attempt to finish is that date's result, and later ones are practice. "
      "Then you can copy your result for friends, or press Show par to watch shots that score par."
    </p>
    <p>
      <b>"Streak. "</b>
      "It counts the dates in a row, up to today or yesterday, whose result you began on the day. "
      "Earlier tables open by address, from ?daily=2027-01-01 on. "
      "Each date's attempt is saved, and your game waits until you press Back to game."
    </p>
    <details>
      <summary>"Keys"</summary>
      <shortcuts.Sheet commands={keys.commands}/>
    </details>
    <footer><button class="primary" on.click={on.close()}>"Got it"</button></footer>
  </dialog.Dialog>
}

view Lesson(title: Str, picture: Str, drawing: view(), children: view()) {
  <li>
    <svg viewBox="0 0 310 120" role="img" aria-label={picture}>drawing()</svg>
    <p><b>"{title}. "</b>children()</p>
  </li>
}

view Loose(word: Str, x: F64) {
  <g transform={screen.table_transform}><pucks.Puck piece={piece(word, x)}/></g>
}

view Coupled(head: Str, tail: Str, x: F64, seat: Int) {
  live tail_x = x + layout.radius_for(head) + layout.radius_for(tail)

  <g transform={screen.table_transform}>
    <pucks.Pair head={piece(head, x)} tail={piece(tail, @tail_x)} owner={seat} points={2}/>
  </g>
}

view Trail(x: F64) {
  <path class="trail" d="M {x} 44 h -20 M {x - 3.0} 60 h -28 M {x} 76 h -20"/>
}

// Pucks are drawn for a table that may have been turned, so a picture turns in the same way, and
// places them to make up for that.
fn piece(word: Str, across: F64) -> pucks.Piece {
  pucks.piece_at(
    word,
    if screen.is_tall { Vector { x: -60.0, y: across } } else { Vector { x: across, y: 60.0 } },
  )
}
