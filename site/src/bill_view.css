h2 { margin: 0 }
.memo { overflow-wrap: anywhere }
small.muted { display: block }
.balance { max-width: none; margin: 0; font-size: 1.15rem; font-weight: 700; text-align: end }
