.title { margin: 0; color: var(--ivory); font-size: 1.2rem; line-height: 1.2; text-align: center }
dl { display: grid; grid-template-columns: 1fr 1fr; gap: 0.3rem; margin: 0; text-align: center }
dt { margin: 0; color: var(--quiet); font-size: 0.75rem; line-height: 1.2 }
dd { margin: 0; color: var(--ivory); font-size: 1.4rem; font-weight: 700; line-height: 1.1 }
.choices { display: flex; flex-wrap: wrap; gap: 0.35rem }
.choices button { flex: 1 1 auto; padding-inline: 0.5rem }
.primary { width: 100%; font-weight: 700 }
.copied { margin: 0; color: var(--gold); font-size: 0.8rem; line-height: 1; text-align: center }
.copied:empty { position: absolute }
textarea { width: 100% }

@media (orientation: portrait), (height < 44rem) {
  .title, dd { font-size: 1.05rem }
  dl { grid-template-columns: repeat(4, auto) }
  .choices button { height: 2rem; min-height: 0; padding-inline: 0.3rem; font-size: 0.8rem }
}
