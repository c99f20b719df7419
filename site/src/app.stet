// Compound Word Shuffleboard. README.md has a map of the files.
import ./stage { Stage }

view Page() {
  <main class="parlor dark">
    <header>
      <h1><span>"Compound Word "</span>"Shuffle"<em>"board"</em></h1>
    </header>
    <Stage/>
  </main>
}
