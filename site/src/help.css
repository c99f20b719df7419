.help { width: min(50rem, 100vw - 2rem); max-width: none }
h2 { outline: none }
ol { display: grid; grid-template-columns: repeat(auto-fit, minmax(13rem, 1fr)); gap: 1rem; margin: 0 0 1rem; padding: 0; list-style: none }
li { margin: 0 }
li p { margin: 0.5rem 0 0 }
b { color: var(--gold) }
svg { display: block; width: 100%; border-radius: 0.6rem; background: #e6c592; text-anchor: middle; dominant-baseline: central }
.trail { stroke: #3b200e90; stroke-width: 4; stroke-linecap: round }
details :global(dl) { display: grid; grid-template-columns: repeat(auto-fit, minmax(16rem, 1fr)); column-gap: 2rem }
