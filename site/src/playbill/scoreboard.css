.scoreboard { flex: none; max-height: 11em; margin: 0; padding: 0; background: #fffdf6; font-size: 0.8em }
.scoreboard :global(table) { min-width: 0; table-layout: auto }
.scoreboard :global(:is(th, td)) { height: auto; padding: 0.1em 0.25em; font-size: 1em; line-height: 1.15; white-space: nowrap }

/* Left as they are, a number would end just where the next column's words begin. */
.scoreboard :global(:is(th, td)) { text-align: center }
.scoreboard :global(:is(th, td):not(:first-child)) { border-left: 1px solid #c9a869 }
