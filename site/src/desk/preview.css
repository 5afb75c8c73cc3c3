.preview { max-height: min(28rem, 62dvh); margin: 0; padding: 0; font-size: 0.9rem }
.preview :global(table) { min-width: 0 !important }

/* Nothing is cut short, since this is the teacher's check on what was read. */
.preview :global(:is(th, td)) { height: auto; padding: 0.25em 0.4em; white-space: normal; overflow-wrap: anywhere }
