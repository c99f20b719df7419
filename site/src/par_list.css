/* It has a row of its own, under the sliders that it's read beside. */
.par-list {
  grid-column: 1 / -1;
  display: grid;
  grid-template-columns: repeat(8, minmax(0, 1fr));
  gap: 0.3rem;
  margin: 0;
  padding: 0;
  list-style: none;
}

li { display: grid; margin: 0; padding: 0.2rem 0.4rem; border-radius: 0.5rem; background: var(--panel); color: var(--quiet); font-size: 0.75rem; line-height: 1.2 }
li[aria-current="true"] { outline: 2px solid var(--gold); color: var(--ivory) }
b { color: var(--ivory); font: 700 0.9rem/1.2 var(--font-heading) }

@media (width < 60rem), (orientation: portrait) {
  .par-list { grid-template-columns: repeat(auto-fit, minmax(6.5rem, 1fr)) }
}
