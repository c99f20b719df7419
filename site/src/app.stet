// Compound Word Shuffleboard. README.md has a map of the files.
import ./controls { Controls, Hand }
import ./scores { Scores }
import ./stage { Stage }

view Page() {
  <main class="parlor dark">
    <header>
      <h1><span>"Compound Word "</span>"Shuffle"<em>"board"</em></h1>
    </header>
    <Scores/>
    <Stage/>
    <Hand/>
    <Controls/>
  </main>
}
