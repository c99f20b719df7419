.stage { grid-area: stage; container-type: size; display: grid; place-items: center; position: relative }

/* The drawing has to fill its element exactly, since the pointer's position is scaled by that. The
   ratio is screen.stet's full_length to its full_width. */
#table {
  width: min(100cqw, 100cqh * 1190 / 524);
  overflow: visible;
  user-select: none;
  text-anchor: middle;
  dominant-baseline: central;
}

@media (orientation: portrait) {
  #table { width: min(100cqw, 100cqh * 524 / 1190) }
}
