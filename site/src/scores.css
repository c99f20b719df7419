.scores { grid-area: scores; display: grid; grid-auto-flow: column; grid-auto-columns: minmax(0, 1fr); gap: 0.6rem }

/* The rows keep their heights, so that the table doesn't move when a compound forms. Only a hand
   that wouldn't otherwise fit makes its row taller. */
.player {
  display: grid;
  grid-template: "name score" 1.4rem "compounds score" 1.5rem "held held" minmax(1rem, auto) / minmax(0, 1fr) auto;
  align-items: center;
  align-content: start;
  gap: 0 0.75rem;
  padding: 0.3rem 0.9rem;
  border: 2px solid transparent;
  border-radius: var(--radius);
  background: var(--panel);
  transition: border-color 0.3s, background 0.3s;
}

.player[aria-current="true"] { border-color: var(--seat-light); background: color-mix(in srgb, var(--seat) 22%, transparent) }

h2, p, ul { margin: 0; padding: 0; white-space: nowrap }
h2 { grid-area: name; overflow: hidden; color: var(--seat-light); font-size: 1.15rem; line-height: 1.2; text-overflow: ellipsis }
.held { grid-area: held; color: var(--quiet); font-size: 0.85rem; line-height: 1rem; white-space: normal }
.score { grid-area: score; display: flex; align-items: baseline; gap: 0.3rem; line-height: 1 }
.total { color: var(--ivory); font-size: 2.2rem }
.pending { color: var(--gold); font-size: 1.2rem; font-weight: 700 }
ul { grid-area: compounds; display: flex; gap: 0.3rem; overflow-x: auto; list-style: none; scrollbar-width: none }
li { margin: 0; padding: 0.05rem 0.55rem; border-radius: 1rem; background: var(--seat); color: white; font: 0.95rem/1.4 var(--font-heading) }

@media (orientation: portrait), (height < 32rem), (width < 60rem) {
  .scores { gap: 0.35rem }
  .player { grid-template: "name score" 1.5rem "held held" minmax(1.35rem, auto) / minmax(0, 1fr) auto; gap: 0 0.2rem; padding: 0.1rem 0.45rem 0.2rem }
  h2 { font-size: 0.95rem }
  .total { font-size: 1.25rem }
  .pending { font-size: 0.8rem }
  .held { font-size: 0.7rem; line-height: 0.95 }

  /* There's no room for the list, and each compound is named on the table. */
  ul { display: none }
}

/* Only You hold words on a daily table, and the hand shows those, so a card has no row for them. */
.scores.is-daily { grid-template-columns: minmax(0, 2fr) minmax(20rem, 1fr) auto }
.is-daily .player { grid-template: "name score" 1.4rem "compounds score" 1.7rem / minmax(0, 1fr) auto }
.daily-tools { display: grid; align-content: center; gap: 0.2rem }
.daily-tools > * { width: auto; height: 1.5rem; min-height: 0; justify-content: center; padding-block: 0; padding-inline: 0.5rem; font-size: 0.8rem }

@media (orientation: portrait), (height < 32rem), (width < 60rem) {
  .scores.is-daily { grid-template-columns: minmax(0, 1fr) minmax(0, 1fr) auto }
  .is-daily .player { grid-template: "name score" 1.3rem "compounds compounds" 1.55rem / minmax(0, 1fr) auto }

  /* Webster never has more than two compounds, and there's room for those. */
  .is-daily .seat-1 ul { display: grid; gap: 0; overflow: visible }
  .is-daily li { padding: 0; background: none; font-size: 0.75rem; line-height: 1 }
  .daily-tools > * { padding-inline: 0.3rem; font-size: 0.75rem }
}
