.shadow { fill: #3b200e50 }
.rim { fill: url(#steel); stroke: #41474d; stroke-width: 1 }
.cap { fill: var(--ivory); stroke: #41474d80; stroke-width: 1 }
.gloss { fill: url(#gloss) }
.puck text { fill: var(--ink); font: 700 25px var(--font-heading); translate: 0 -2px }
.puck.letters-4 text { font-size: 23px }
.puck.letters-5 text { font-size: 22px }
.puck.letters-6 text { font-size: 20px }

.pair .neck { stroke: var(--seat-dark); stroke-width: 50 }
.pair .rim { fill: var(--seat-dark); stroke: var(--seat-dark) }
.pair .cap { fill: var(--seat); stroke: #ffffff70 }
.pair .puck text { fill: white }
.clasp circle { fill: var(--gold); stroke: var(--seat-dark); stroke-width: 2 }
.clasp text { fill: var(--ink); font: 800 16px var(--font-sans) }

.name-tag {
  fill: var(--seat-dark);
  stroke: #f3dcb4;
  stroke-width: 5;
  stroke-linejoin: round;
  paint-order: stroke;
  font: italic 700 21px var(--font-heading);
}
