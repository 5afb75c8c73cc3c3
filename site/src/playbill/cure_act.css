.shelf { display: grid; grid-template-columns: repeat(4, 1fr); gap: 0.4rem }

.shelf button {
  display: grid;
  gap: 0;
  justify-content: center;
  justify-items: center;
  padding: 0.25rem 0;
  border: 2px solid #dcc48e;
  border-radius: var(--radius);
  font-size: 0.9em;
}

.shelf button[aria-pressed="true"] { border-color: var(--red); background: white; font-weight: 700 }
.shelf svg { width: 3.2em; height: auto }

.patter { color: #5b2d73; font-size: 1.08em; font-style: italic }
