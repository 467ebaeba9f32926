ol { display: flex; gap: .25rem; margin: 0; padding: 0; list-style: none; font-size: .85rem }
li { flex: 1; padding-top: .3rem; border-top: 4px solid var(--border); color: var(--muted-foreground); white-space: nowrap }
.reached { border-color: var(--meat-kept) }
[aria-current] { color: var(--foreground); font-weight: 600 }
.next-step { display: flex; gap: .5rem; margin: 0; font-size: 1.05rem }
.next-step :global(svg) { flex: none; width: 1em; height: 1.4em }
