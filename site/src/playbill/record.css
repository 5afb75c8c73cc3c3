.record { flex: none; max-height: 6.6em; margin: 0; padding: 0; background: #fffdf6; font-size: 0.9em }
.record :global(:is(th, td)) { height: auto; padding-block: 0.1em; font-size: 1em; line-height: 1.15 }
