@import "stet/look";

@palette { color: #f2c14e; gray: neutral }

:root {
  --font-heading: "Iowan Old Style", Charter, Georgia, "Liberation Serif", serif;
  --radius: 12px;
  --ivory: #fffaec;
  --ink: #2a1a0e;
  --gold: #f7cd5f;
  --quiet: #b7ccc7;
  --panel: #ffffff0d;
}

body { background: radial-gradient(ellipse at 50% 45%, #1d4a44, #0b1f1f 85%) fixed #0b1f1f }

/* Each seat has a color for its pucks, a darker one for their edges and a lighter one for text. */
.seat-0 { --seat: #cf3a2b; --seat-dark: #7d1a10; --seat-light: #ff9c8d }
.seat-1 { --seat: #1f6fc9; --seat-dark: #0e3a70; --seat-light: #8ec3ff }
.seat-2 { --seat: #22803f; --seat-dark: #0d4520; --seat-light: #8fe0a6 }
.seat-3 { --seat: #8c48c2; --seat-dark: #4a1d6e; --seat-light: #d7aefb }

.parlor {
  display: grid;
  grid-template:
    "header header" auto
    "scores scores" auto
    "news   news" auto
    "stage  stage" minmax(15rem, 1fr)
    "hand   controls" auto / auto minmax(0, 1fr);
  gap: 0.45rem 1.5rem;
  height: 100dvh;
  max-width: min(96rem, max(66rem, 156dvh));
  margin: auto;
  padding: 0.6rem 1rem 0.9rem;
  background: none;
}

.parlor > header { grid-area: header; display: flex; align-items: center; gap: 0.25rem }
h1 { margin: 0; font-size: 1.6rem; color: var(--ivory); white-space: nowrap }
h1 span { font-weight: 400 }
h1 em { color: var(--gold); font-style: normal }
.round { margin: 0 auto 0 1rem; color: var(--quiet); white-space: nowrap }
.round b { margin-left: 0.4rem; color: var(--gold) }
h2 { font-family: var(--font-heading) }
.tool { padding-inline: 0.5rem; background: none }
.tool:hover { background: #ffffff1a }
.tool[aria-pressed="true"] svg { color: var(--gold) }
.tool[aria-pressed="false"] { color: var(--quiet) }

/* The wanted compound goes under the round, where it takes no room from the table. */
.parlor > header:has(.wanted) { display: grid; grid-template: 1fr 1fr / auto 1fr; grid-auto-flow: column; gap: 0 }
header:has(.wanted) > :is(h1, .tool) { grid-row: span 2 }
.round:has(+ .wanted) { align-self: end; line-height: 1.1 }
.wanted { align-self: start; margin: 0 0 0 1rem; color: var(--ivory); font-size: 0.85rem; line-height: 1.1; white-space: nowrap }
.wanted b { color: var(--gold) }
.wanted.is-found, .wanted.is-found b { color: #8fe0a6 }

dialog {
  --background: #10292a;
  --card: #10292a;
  --popover: #10292a;
  --muted: #1b3a3a;
  --secondary: #1f4241;
  --accent: #1f4241;
  --border: #2b504f;
  --muted-foreground: var(--quiet);
  background: var(--background);
}

dialog h2 { font-size: 1.5rem }

@media (width < 68rem) {
  .tool span { display: none }
}

@media (width < 44rem), (orientation: portrait) {
  h1 { font-size: 1.15rem }
  h1 span { display: block; font-size: 0.7rem; line-height: 1 }
  .round { margin-left: 0.4rem; font-size: 0.75rem }
  .wanted { margin-left: 0.4rem }
  .parlor > header { gap: 0 }
  .parlor > header .tool { min-width: 0; padding-inline: 0.45rem }
}

/* A phone has room for six buttons only if the round, or the date and par, take two lines. */
@media (width < 26rem) {
  .round { font-size: 0.7rem; line-height: 1.1; white-space: normal }
  .round span { white-space: nowrap }
  .round b { display: block; margin: 0 }
  .parlor > header .tool { padding-inline: 0.3rem }
}

/* A narrow window has no room for the sliders beside the hand. */
@media (width < 60rem) {
  .parlor {
    grid-template:
      "header" auto
      "scores" auto
      "news" auto
      "stage" minmax(15rem, 1fr)
      "hand" auto
      "controls" auto / minmax(0, 1fr);
    height: auto;
    min-height: 100dvh;
  }
}

/* The table stands upright with the hand beside it, and takes all of the height that it can. The
   sliders are a scroll away, since a finger has little use for them. */
@media (orientation: portrait) {
  .parlor {
    --wanted-height: 0rem;
    grid-template:
      "header   header" calc(2.5rem + var(--wanted-height))
      "scores   scores" auto
      "news     news" auto
      "stage    hand" max(26rem, 100svh - 9.7rem - var(--wanted-height))
      "controls controls" auto / minmax(0, 1fr) auto;
    gap: 0.3rem 0.5rem;
    height: auto;
    max-width: max(26rem, 62svh);
    padding: 0.3rem 0.6rem 1rem;
  }

  .tool span { display: none }

  /* The header is too narrow for the wanted compound, which has a row of its own. */
  .parlor:has(.wanted) { --wanted-height: 1rem }
  .parlor > header:has(.wanted) { grid-template: 2.5rem var(--wanted-height) / auto 1fr repeat(6, auto) }
  header:has(.wanted) > :is(h1, .round, .tool) { grid-row: 1; align-self: center }
  .wanted { grid-area: 2 / 1 / 3 / -1; margin: 0; text-align: center }
}

/* On a phone that's on its side, the hand goes beside the table too. */
@media (orientation: landscape) and (height < 32rem) {
  .parlor {
    grid-template:
      "header   header" 2rem
      "scores   scores" auto
      "hand     stage" max(12rem, 100svh - 8.3rem)
      "news     news" auto
      "controls controls" auto / auto minmax(0, 1fr);
    gap: 0.2rem 0.6rem;
    height: auto;
    padding-top: 0.2rem;
  }

  h1 { font-size: 1.15rem }
}
