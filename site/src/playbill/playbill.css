.playbill {
  display: grid;
  grid-template-columns: minmax(0, 1fr);
  gap: 0.6rem;
  align-content: start;
  padding: 0.9rem 1.1rem;
  border-radius: 10px;
  background: var(--paper);
  box-shadow: inset 0 0 0 5px var(--paper), inset 0 0 0 6px #c9a869, 0 12px 30px #0008;
  line-height: 1.35;
  overflow-wrap: anywhere;
}

.playbill :global(:is(h2, p)) { margin: 0 }
.playbill :global(h2) { color: var(--red); font-size: 1.25em; font-weight: 700 }

/* The story has a steady height, so that the slider below it stays under the hand that drags it. */
.story {
  display: flex;
  flex-direction: column;
  gap: 0.55rem;
  min-height: 23em;
  padding-bottom: 0.8rem;
  border-bottom: 3px double #c9a869;
}

.story.with-record { min-height: 28.6em }

/* Every act writes these classes for itself. */
:global(.aside) { color: var(--faded-ink); font-size: 0.92em; font-style: italic }
:global(.ask) { padding-left: 0.7rem; border-left: 4px solid var(--blue) }
:global(.ask)::before { content: "Ask the class: "; color: var(--blue); font-weight: 700 }

:global(.buttons) { display: flex; flex-wrap: wrap; order: 1; gap: 0.5rem; margin-top: auto }
:global(.buttons button) { flex: auto; min-height: 2.6em; font-size: 1em }
:global(.buttons.abreast) { flex-wrap: nowrap; gap: 0.35rem }
:global(.buttons.abreast button) { min-width: 0; padding: 0.2rem 0.5rem; line-height: 1.1; white-space: normal; overflow-wrap: normal }
:global(.buttons .slider) { width: 100% }
:global(.buttons .primary) { font-weight: 700 }

:global(.slider) { display: grid; grid-template-columns: auto 1fr 2.6em; gap: 0.6rem; align-items: center; font-size: 1em }
:global(.slider > *) { grid-column: auto }
:global(.slider input) { width: 100%; min-width: 0 }
:global(.slider b) { text-align: end; white-space: nowrap }

:global(.tally) { display: grid; grid-template-columns: repeat(3, 1fr); gap: 0.4rem; margin: 0; text-align: center }
:global(.tally div) { display: block; padding: 0.2rem; border-radius: 4px; background: #fffdf6 }
:global(.tally dt) { color: var(--faded-ink); font-size: 0.9em }
:global(.tally dd) { margin: 0; font: 700 1.25em var(--font-heading) }
:global(.findings :is(dt, dd)) { font-size: 0.86em }

/* The playbill waits for the wrapper to come off, so as not to spoil the label. */
@media (prefers-reduced-motion: no-preference) {
  :global(.story:has(.findings) > :not(.buttons)) { animation: appear 0.4s 1.1s backwards }
}

@media (max-width: 56rem) {
  .story, .story.with-record { min-height: 0 }

  /* The buttons stay in reach while the theater is in view. */
  :global(.buttons) { position: sticky; bottom: 0; padding: 0.4rem 0; background: var(--paper) }

  /* Act VI's stay even on a screen that the theater fills. */
  :global(.act-bottle) + .playbill { margin-bottom: 3.6em }
  :global(.act-bottle) + .playbill :global(.buttons) { position: fixed; inset: auto 0 0; z-index: 5; padding-inline: 1.6rem }
}
