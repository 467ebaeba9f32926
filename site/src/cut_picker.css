.primals { display: grid; gap: 2rem; grid-template-columns: minmax(0, 1fr) }
section { display: grid; gap: .75rem }
hgroup { margin: 0; display: flex; flex-wrap: wrap; align-items: baseline; gap: 0 .75rem }
hgroup h2, hgroup p { margin: 0 }
h2 { font-family: var(--font-heading); font-size: 1.35rem }
ul {
  display: grid; grid-template-columns: repeat(auto-fill, minmax(min(18rem, 100%), 1fr)); gap: .75rem;
  margin: 0; padding: 0; list-style: none;
}
.ground :global(select) { max-width: 14rem }
