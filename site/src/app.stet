// Compound Word Shuffleboard. README.md has a map of the files.
import ./controls { Controls, Hand }
import ./dragging
import ./scores { Scores }
import ./stage { Stage }

view Page() {
  <main class="parlor dark" on.keydown.escape={dragging.cancel()}>
    <header>
      <h1><span>"Compound Word "</span>"Shuffle"<em>"board"</em></h1>
    </header>
    <Scores/>
    <Stage/>
    <Hand/>
    <Controls/>
  </main>
}
