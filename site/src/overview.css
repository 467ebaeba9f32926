.steaks { --swatch: var(--meat-kept) }
.roasts { --swatch: light-dark(#c8623a, #e0855c) }
.packs { --swatch: light-dark(#6d4a3a, #c9a58f) }
.ground { --swatch: var(--meat-ground) }

.bar { display: flex; gap: 2px; height: .75rem; border-radius: 1rem; overflow: hidden }
.bar span { flex-basis: 0; background: var(--swatch); transition: flex-grow .25s }

.totals { display: grid; gap: .35rem; margin: 0; font-variant-numeric: tabular-nums }
.totals div { display: grid; grid-template-columns: 1fr auto 4.75rem; gap: .5rem }
dt, dd { margin: 0; font-size: inherit }
dt { color: inherit; font-weight: inherit }
dd { text-align: end }
div:not(.all) > dt::before {
  content: ""; display: inline-block; width: .7em; height: .7em; margin-inline-end: .5em;
  border-radius: 50%; background: var(--swatch);
}
.all { padding-top: .5rem; margin-top: .2rem; border-top: 1px solid var(--border); font-weight: 600 }
