.loader { width: min(66rem, 100vw - 1.5rem); max-width: none }
form { gap: 0.7rem; max-width: none }
.panes { display: grid; grid-template-columns: minmax(0, 3fr) minmax(0, 2fr); gap: 0.7rem 1.5rem; align-items: start }
.entry { display: grid; gap: 0.7rem }
.source { display: grid; gap: 0.5rem; justify-items: stretch; padding: 0; text-align: start }

textarea {
  height: 8rem;
  font-family: ui-monospace, monospace;
  font-size: 0.9rem;
  field-sizing: fixed;
}

.choices {
  display: grid;
  grid-template-columns: repeat(auto-fit, minmax(min(11rem, 45%), 1fr));
  gap: 0.6rem 0.8rem;
  align-items: end;
}

.report p { margin: 0 }

@media (max-width: 56rem) {
  .panes { grid-template-columns: minmax(0, 1fr) }
}
