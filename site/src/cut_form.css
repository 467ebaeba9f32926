.section-boxes { display: grid; grid-template-columns: repeat(auto-fill, minmax(10.5rem, 1fr)); gap: .4rem 1rem }
.rivals { min-height: 1.5em; text-align: center }
