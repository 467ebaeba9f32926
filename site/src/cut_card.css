.cut {
  display: flex; flex-direction: column; gap: .3rem; padding: .8rem 1rem .9rem;
  border: 1px solid var(--border); border-radius: var(--radius); background: var(--card);
  transition: border-color .15s, background-color .15s, box-shadow .15s;
}
.cut p, h3 { margin: 0 }
.title { display: flex; align-items: center; justify-content: space-between; gap: .75rem }
.title button { flex: none }
h3 { font-size: 1.08rem; overflow-wrap: anywhere }
.yield { font-variant-numeric: tabular-nums }
.conflict { display: flex; gap: .4rem; font-size: .9em; color: var(--muted-foreground) }
.conflict :global(svg) { flex: none; width: 1em; height: 1.45em }
.packing { display: flex; gap: .5rem; margin-top: auto; padding-top: .4rem }
.packing select { flex: 1; min-width: 0 }

.chosen { border-color: var(--meat-kept); box-shadow: inset 0 0 0 1px var(--meat-kept) }
.chosen .yield { font-weight: 600 }
.ruled-out { background: none; border-style: dashed }
.ruled-out h3, .ruled-out .yield { color: var(--muted-foreground) }
.ruled-out h3 { text-decoration: line-through; text-decoration-thickness: 1px }
.ruled-out .conflict { color: var(--primary-text) }
.rival:not(.chosen) { border-color: var(--meat-lit) }
.rival { background: color-mix(in srgb, var(--meat-lit) 10%, transparent) }
