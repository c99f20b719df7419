.results {
  position: absolute;
  top: 50%;
  right: min(77%, 50% + 50vw - 11.5rem);  /* The second keeps it inside a narrow window. */
  translate: 0 -50%;
  display: grid;
  gap: 0.7rem;
  width: max(19.5%, 11rem);
  padding: 1rem;
  border: 1px solid #ffffff30;
  border-radius: 1rem;
  background: #0f2827;
  box-shadow: 0 10px 30px #0008;
  animation: appear 0.4s;
}

@keyframes appear { from { opacity: 0; scale: 0.9 } }

h2 { margin: 0; color: var(--ivory); font-size: 1.3rem; text-align: center; overflow-wrap: anywhere }
.verdict { color: var(--gold); font-size: 1.7rem; line-height: 1.15 }
ul { display: grid; gap: 0.4rem; margin: 0; padding: 0; list-style: none }
li { display: grid; grid-template-columns: minmax(0, 1fr) auto; align-items: baseline; margin: 0; line-height: 1.2 }
li span { overflow: hidden; color: var(--seat-light); font-weight: 700; text-overflow: ellipsis }
li b { color: var(--ivory); font-size: 1.3rem }
li small { grid-column: 1 / -1; color: var(--quiet) }
.primary { font-weight: 700 }

@media (orientation: portrait), (height < 44rem) {
  .results { gap: 0.4rem; padding: 0.6rem 0.9rem }
  h2, .verdict, li b { font-size: 1.1rem }
}

@media (orientation: portrait), (height < 32rem) {
  ul { grid-template-columns: 1fr 1fr; column-gap: 1.2rem }
}

@media (orientation: portrait) {
  .results { top: auto; right: 4%; bottom: 1.5%; translate: none; width: 92% }
}

/* On a phone that's on its side, it spreads into the place of the hand, which is empty by then. */
@media (orientation: landscape) and (height < 32rem) {
  .results { right: 77%; width: calc(23% + 8.5rem) }
}
