/* The page is as wide as it can be with the whole theater in view, as on a classroom projector. */
.page {
  --playbill-width: clamp(21rem, 27vw, 34rem);
  --back-width: 4.6rem;
  max-width: max(62rem, (100dvh - 8.25rem) * 960 / 680 + var(--playbill-width) + 3rem);
  margin: 0 auto;
  padding: 0.6rem 1rem 1rem;
  background: none;
  color: var(--ink);
}

.masthead {
  display: flex;
  flex-wrap: wrap;
  gap: 0.4rem 1rem;
  align-items: center;
  justify-content: space-between;
  margin-bottom: 0.5rem;
}

.masthead h1 {
  min-height: 2.1rem;
  margin: 0 0 0 calc(var(--back-width) + 0.6rem);
  color: var(--gold);
  font-size: clamp(min(1.4rem, 4.8vw), 2.6vw, 2.1rem);
  font-weight: 700;
  align-content: center;
  text-shadow: 2px 2px 0 #7d161c;
}

.house {
  display: grid;
  grid-template-columns: minmax(0, 1fr) var(--playbill-width);
  gap: 1rem;
}

.acts { display: flex; gap: 0.4rem; margin: 0 0 0.8rem; padding: 0; border: 0; box-shadow: none; overflow: visible }

.acts :global([role="tab"]) {
  flex: auto;
  gap: 0.45em;
  justify-content: center;
  min-width: 0;
  min-height: 2.2rem;
  margin: 0;
  padding: 0.2rem;
  border: 0;
  border-radius: var(--radius);
  background: #ffffff14;
  box-shadow: none;
  color: var(--paper);
  font-family: var(--font-heading);
  line-height: 1.1;
  white-space: normal;
}

.acts :global([role="tab"]:hover) { background: #ffffff2b }
.acts :global([role="tab"]:focus-visible) { outline: 2px solid white; outline-offset: 1px }
.acts :global([role="tab"][aria-selected="true"]) { background: var(--gold); color: var(--ink) }
.page :global([role="tabpanel"]) { margin: 0; padding: 0 }

@media (max-width: 56rem) {
  .house { grid-template-columns: minmax(0, 1fr) }
  .acts :global([role="tab"]) { flex-direction: column; gap: 0; justify-content: start; font-size: 0.85rem }
}

@media (max-width: 40rem) {
  .page { padding-inline: 0.5rem }
  .acts { gap: 0.2rem }
  .acts :global([role="tab"]) { flex: 1; min-width: min-content; font-size: 0.72rem }
  .acts :global([role="tab"]:last-child) { flex-grow: 2.2 }
}
