.order-summary { row-gap: 1rem; margin-bottom: 1rem }
.facts { display: flex; flex-wrap: wrap; justify-content: space-between; gap: .5rem 1rem; margin: 0 }
dt { font-size: .85rem; font-weight: normal; color: var(--muted-foreground) }
dd { margin: 0; font-size: 1.15rem; font-weight: 600 }
/* This is drawn over the name, whose accents can be stacked high enough to reach it. */
.address { position: relative; min-height: 1lh; background: var(--background); overflow-wrap: anywhere }
