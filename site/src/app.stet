import ./lexicon

view Page() {
  <main class="flow narrow">
    <h1>"Compound Word Shuffleboard"</h1>
    <p>"{lexicon.compounds.size} compounds"</p>
  </main>
}
