.tally { display: grid; grid-template-columns: repeat(3, 1fr); gap: 0.4rem; margin: 0; text-align: center }
.tally div { display: block; padding: 0.2rem; border-radius: 4px; background: #fffdf6 }
.tally dt { color: var(--faded-ink); font-size: 0.9em }
.tally dd { margin: 0; font: 700 1.25em var(--font-heading) }
