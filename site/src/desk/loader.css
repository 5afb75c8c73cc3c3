.loader { width: min(66rem, 100vw - 1.5rem); max-width: none }
.loader.covered { width: min(34rem, 100vw - 1.5rem) }
form { gap: 0.7rem; max-width: none }
.panes { display: grid; grid-template-columns: minmax(0, 3fr) minmax(0, 2fr); gap: 0.7rem 1.5rem; align-items: start }
.entry { display: grid; gap: 0.7rem }
.source { display: grid; gap: 0.5rem; justify-items: stretch; padding: 0; text-align: start }
.covered .panes { grid-template-columns: minmax(0, 1fr) }

.cover {
  display: grid;
  gap: 0.7rem;
  justify-items: center;
  padding: 1.5rem 1rem;
  border-radius: var(--radius);
  background: var(--paper);
  text-align: center;
}

.cover p { margin: 0 }

textarea {
  height: 8rem;
  font-family: ui-monospace, monospace;
  font-size: 0.9rem;
  field-sizing: fixed;
}

@media (max-width: 56rem) {
  .panes { grid-template-columns: minmax(0, 1fr) }
}
