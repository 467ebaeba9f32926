.order-card { display: grid; gap: 1rem 2.5rem; align-items: center }
@media (min-width: 48rem) { .order-card { grid-template-columns: 2fr 3fr } }
hgroup { margin: 0 }
