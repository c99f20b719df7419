.halo { fill: #ffe27a; stroke: #b97800; stroke-width: 2; filter: drop-shadow(0 0 9px #ffc400) }

polyline { fill: none; stroke: var(--seat); stroke-width: 6; stroke-dasharray: 0 15; stroke-linecap: round }
.ghost circle { fill: color-mix(in srgb, var(--seat) 18%, transparent); stroke: var(--seat); stroke-width: 2.5; stroke-dasharray: 7 6 }
.ready :global(.rim) { fill: var(--seat); stroke: var(--seat-dark) }

.caption text {
  fill: var(--seat-dark);
  stroke: var(--ivory);
  stroke-width: 6;
  stroke-linejoin: round;
  paint-order: stroke;
  font: italic 700 24px var(--font-heading);
}

.pull-hint path { fill: none; stroke: var(--seat); stroke-width: 7; stroke-linecap: round; stroke-linejoin: round; opacity: 0.35 }

@media (prefers-reduced-motion: no-preference) {
  .pull-hint path { animation: beckon 1.5s infinite }
  .pull-hint path:nth-child(2) { animation-delay: 0.2s }
  .pull-hint path:nth-child(3) { animation-delay: 0.4s }
}

@keyframes beckon { 25% { opacity: 1 } }
