.seat { display: grid; grid-template-columns: auto minmax(0, 1fr) auto auto; align-items: center; gap: 0.5rem }
.seat::before { content: ""; width: 1.5rem; height: 1.5rem; border: 3px solid var(--seat-light); border-radius: 50%; background: var(--seat) }
.add { margin-right: auto }

/* On a phone, a name has a line to itself. */
@media (width < 30rem) {
  .seat { grid-template-columns: auto minmax(0, 1fr) auto; row-gap: 0.25rem }
  .seat select { grid-area: 2 / 2 }
}
