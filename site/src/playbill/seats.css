.seats { display: grid; gap: 0.4rem; align-content: start }

.tie {
  display: grid;
  gap: 0.35rem;
  justify-items: start;
  padding: 0.5rem 0.7rem;
  border-left: 4px solid #f2a900;
  background: #f9e3a9;
  font-size: 0.94em;
}

ul { display: flex; flex-wrap: wrap; gap: 0.2rem; max-height: 4.6rem; margin: 0; padding: 0; overflow: auto }

li {
  position: relative;
  margin: 0;
  padding: 0 0.4rem;
  border: 1px dashed var(--faded-ink);
  border-radius: 3px;
  font-size: 0.86em;
  list-style: none;
}

li.up { border: 1px solid var(--red); background: var(--red); color: white }
