.last-time { margin-bottom: 1rem; overflow-wrap: anywhere }
.alert { display: grid; gap: .25rem; margin-top: .75rem }
p { max-width: none; margin: 0 }
