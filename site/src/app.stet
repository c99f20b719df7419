// Compound Word Shuffleboard. README.md has a map of the files.
import icons { Icon }
import ./controls { Controls, Hand }
import ./dragging
import ./game
import ./preferences
import ./scores { Scores }
import ./stage { Stage }

view Page() {
  <main class="parlor dark" on.keydown.escape={dragging.cancel()}>
    <header>
      <h1><span>"Compound Word "</span>"Shuffle"<em>"board"</em></h1>
      <p class="round">"Round {game.contest.round_number()} of {game.contest.round_count()}"</p>
      <button
        class="ghost"
        aria-label="Hints"
        aria-pressed={preferences.shows_hints}
        on.click={preferences.toggle_hints()}
      >
        <Icon name={if preferences.shows_hints { icons.lightbulb } else { icons.lightbulb_off }}/>
        <span class="wide-only">"Hints"</span>
      </button>
    </header>
    <Scores/>
    <Stage/>
    <Hand/>
    <Controls/>
  </main>
}
