main { display: grid; align-content: center; align-items: center; gap: 1.5rem 4rem; max-width: 66rem; min-height: 100dvh; margin-inline: auto; padding: 1.5rem }
@media (min-width: 52rem) { main { grid-template-columns: 3fr 2fr } }
h1 { font-size: clamp(2rem, 5vw, 3.25rem) }
p { font-size: 1.15rem }
