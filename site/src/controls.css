.hand { grid-area: hand; display: flex; gap: 0.5rem; width: 28rem; height: 4.25rem }

.hand button {
  position: relative;
  display: grid;
  place-items: center;
  width: 4.25rem;
  height: 4.25rem;
  padding: 0;
  border: 4px solid #aab1b8;
  border-radius: 50%;
  background: linear-gradient(160deg, white, var(--ivory) 50%, #e2d8c2);
  box-shadow: 0 3px 6px #0008;
  color: var(--ink);
  font: 700 1.2rem var(--font-heading);
  transition: translate 0.15s, box-shadow 0.15s;
}

.hand .letters-5 { font-size: 1.05rem }
.hand .letters-6 { font-size: 0.95rem }
.hand button:hover:enabled { translate: 0 -3px }
.hand button:disabled { opacity: 0.6 }
.hand [aria-pressed="true"] { border-color: var(--seat); box-shadow: 0 0 0 3px var(--seat-light) }

.has-partner::after {
  content: "";
  position: absolute;
  top: -3px;
  right: -3px;
  width: 1rem;
  height: 1rem;
  border: 2px solid #0b1f1f;
  border-radius: 50%;
  background: var(--gold);
}

.controls {
  grid-area: controls;
  display: grid;
  grid-template-columns: repeat(3, minmax(0, 1fr)) auto;
  align-items: center;
  gap: 1.1rem;
  min-width: 0;
  margin: 0;
  padding: 0;
  border: none;
}

label { gap: 0.2rem }
label span { display: flex; justify-content: space-between; color: var(--quiet); font-size: 0.8rem; white-space: nowrap }
label b { color: var(--ivory); font-variant-numeric: tabular-nums }
input { width: 100%; min-width: 0 }
.primary { height: 3rem; padding-inline: 1.6rem; font-size: 1.1rem; font-weight: 700 }

@media (orientation: portrait), (height < 32rem) {
  .hand { width: 3.7rem; height: auto; flex-flow: column; justify-content: end; padding-bottom: 0.5rem }
  .hand button { flex: none; width: 3.7rem; height: 3.7rem; border-width: 3px; font-size: 1.05rem }
  .hand .letters-5 { font-size: 0.95rem }
  .hand .letters-6 { font-size: 0.85rem }
}

@media (orientation: portrait) {
  .controls { grid-template-columns: 1fr 1fr; gap: 0.6rem 1.1rem; margin-top: 0.8rem }
}

@media (orientation: landscape) and (height < 32rem) {
  .hand { width: 7.9rem; flex-flow: row wrap; place-content: center start }
}

/* A daily table's eight pucks are smaller, unless the window has room to spare. */
@media (width < 72rem), (height < 45rem), (orientation: portrait) {
  .hand.is-daily { align-items: center; gap: 0.2rem }
  .hand.is-daily button { flex: none; width: 3.3rem; height: 3.3rem; border-width: 3px; font-size: 0.95rem }
  .hand.is-daily .letters-5 { font-size: 0.88rem }
  .hand.is-daily .letters-6 { font-size: 0.78rem }
}

@media (width >= 72rem) and (height >= 45rem) and (orientation: landscape) {
  .hand.is-daily { width: 37.5rem }
}

@media (orientation: portrait) {
  .hand.is-daily { padding-bottom: 0 }
  .hand.is-daily button { height: min(3.3rem, 12.5% - 0.175rem) }
}

@media (orientation: landscape) and (height < 32rem) {
  .hand.is-daily { width: 10.3rem }
}
