.stage { grid-area: stage; container-type: size; display: grid; place-items: center }

/* The drawing has to fill its element exactly, since the pointer's position is scaled by that. The
   ratio is screen.stet's full_length to its full_width. */
.frame { position: relative; width: min(100cqw, 100cqh * 1190 / 524) }

#table {
  display: block;
  width: 100%;
  overflow: visible;
  touch-action: none;
  user-select: none;
  text-anchor: middle;
  dominant-baseline: central;
}

@media (orientation: portrait) {
  .frame { width: min(100cqw, 100cqh * 524 / 1190) }
}

#table.can-aim { cursor: grab }
#table.is-held { cursor: grabbing }

.band line { stroke: var(--seat); stroke-width: 9; stroke-linecap: round; opacity: 0.75 }
.band circle { fill: var(--seat); stroke: white; stroke-width: 2 }
.band text { fill: white; font: 700 17px var(--font-sans) }
