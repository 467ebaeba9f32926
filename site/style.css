@import "stet/look";

/* The build works out the page's colors from this one. `stet doc PAGE-PARTS.look` has the other settings, and the classes. */
@palette { color: #9b2226; gray: warm }

:root { --font-heading: "Iowan Old Style", "Palatino Linotype", Palatino, Georgia, serif }

.brand { font-family: var(--font-heading); font-size: 1.15rem }
.account-link { display: flex; align-items: center; gap: .5rem; color: inherit; text-decoration: none }
.short-form { max-width: 30rem }

.sign-in { width: 100%; max-width: 24rem; margin-inline: auto }
.signed-out { visibility: hidden }
.sign-in-again { width: 26rem; border: 0; background: none; box-shadow: none }
.sign-in-again[open] { display: grid; gap: 1rem }
.sign-in-again > .row { order: -1 }
.sign-in-again::backdrop { background: var(--background) }
fieldset[name=code] { display: contents }

/* The drawing's colors, which its legend and the cuts' cards share. */
:root {
  --hide: light-dark(#efe6da, #3a332e);
  --hide-edge: light-dark(#c9b8a3, #5c5148);
  --meat-ground: light-dark(#f0c9c0, #6e504b);
  --meat-kept: light-dark(#a4262c, #d9484e);
  --meat-lit: light-dark(#e9a820, #f0b93f);
}

/* A long list, beside a panel that stays in view. */
.workbench { display: grid; gap: 2rem; grid-template-columns: minmax(0, 1fr); align-items: start }
@media screen and (min-width: 60rem) {
  .workbench { grid-template-columns: minmax(0, 1fr) 26rem }
  .workbench > aside { order: 1; position: sticky; top: calc(var(--look-bars) + 1rem) }
}

td .badge.beside { margin-inline-start: .4rem }
td .row-buttons { display: inline-flex; gap: .25rem }
dialog.roomy { width: 50rem }
.cut-name { font-weight: 600 }
h2.serif { font-family: var(--font-heading); font-size: 1.35rem }
.running-total { margin: 0; font-weight: 600; font-variant-numeric: tabular-nums }
#review { scroll-margin-top: calc(var(--look-bars) + 1rem) }
:is(.sheet-table, .money-table) tr:has(.total) { font-weight: 700 }
:is(.sheet-table, .money-table) .cut-name { margin-inline-end: .4rem }
:is(.sheet-table, .money-table) .muted { display: inline-block }
:is(.sheet-table, .money-table) table { table-layout: auto; width: 100%; min-width: 0 }
:is(.sheet-table, .money-table) td:first-child { width: 55% }
@media screen and (max-width: 40rem) {
  :is(.sheet-table, .money-table) :is(th, th *) { white-space: normal }
  :is(.sheet-table, .money-table) :is(th, td) { min-width: 0; padding-inline: .5rem }
  :is(.sheet-table, .money-table) td { padding-block: .4rem }
}
/* The amounts end at the table's edge, as the balance under them does, on a phone and on paper too. */
.money-table :is(th, td):last-child { padding-inline-end: 0 }
.sheet-table .real { font-weight: 600 }

@media print { .screen-only { display: none !important } }
