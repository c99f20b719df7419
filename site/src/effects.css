/* Each of these rests in its invisible state, so it's gone once its animation ends. */
.new-word circle { fill: none; stroke: var(--seat); stroke-width: 6; opacity: 0; animation: ripple 0.6s ease-out }

.new-word text {
  fill: var(--seat);
  stroke: white;
  stroke-width: 9;
  stroke-linejoin: round;
  paint-order: stroke;
  font: 700 46px var(--font-heading);
  opacity: 0;
  animation: announce 1.7s ease-out;
}

.crack path { stroke: #3b200e; stroke-width: 4; stroke-dasharray: 0.35 2; stroke-dashoffset: -1.05; animation: burst 0.45s ease-out }
.lost { opacity: 0; scale: 0.55; animation: drop 0.7s cubic-bezier(0.2, 0.7, 0.5, 1) }

@keyframes ripple { from { opacity: 1; scale: 0.1 } }
@keyframes burst { from { stroke-dashoffset: 0.35 } }
@keyframes drop { from { opacity: 1; scale: 1; translate: 0 0 } 60% { opacity: 0.8 } }

@keyframes announce {
  from { opacity: 0; scale: 0.4; translate: 0 40px }
  12% { opacity: 1; scale: 1.1; translate: 0 0 }
  20% { scale: 1 }
  80% { opacity: 1 }
  to { translate: 0 -20px }
}

@media (prefers-reduced-motion: reduce) {
  .new-word circle, .crack path, .lost { animation: none }
  .new-word text { opacity: 1; animation: none }
}
