@import "stet/look";

@palette { color: #b3282d; gray: warm }

:root {
  --night: #17262b;
  --paper: #fbf1d8;
  --sawdust: #f3e2b8;
  --ink: #33211a;
  --faded-ink: #6b5440;
  --gold: #f0bd4f;
  --red: #b3282d;
  --blue: #1c6591;
  --green: #256b37;
  --font-heading: Rockwell, Superclarendon, "Roboto Slab", "DejaVu Serif", Georgia, serif;
  --font-sans: Charter, Georgia, "Liberation Serif", serif;
  --font-size: clamp(1.0625rem, min(1.2vw, 2.15vh), 1.5rem);
  --radius: 6px;
}

body {
  min-height: 100dvh;
  background: radial-gradient(ellipse at 40% 30%, #28434a, var(--night) 75%) var(--night);
}

/* The page is as wide as it can be with the whole theater in view, as on a classroom projector. */
.page {
  --playbill-width: clamp(21rem, 27vw, 34rem);
  --back-width: 4.6rem;
  max-width: max(62rem, (100dvh - 8.25rem) * 960 / 680 + var(--playbill-width) + 3rem);
  margin: 0 auto;
  padding: 0.6rem 1rem 1rem;
  background: none;
  color: var(--ink);
}

.masthead {
  display: flex;
  flex-wrap: wrap;
  gap: 0.4rem 1rem;
  align-items: center;
  justify-content: space-between;
  margin-bottom: 0.5rem;
}

.masthead h1 {
  min-height: 2.1rem;
  margin: 0 0 0 calc(var(--back-width) + 0.6rem);
  color: var(--gold);
  font-size: clamp(min(1.4rem, 4.8vw), 2.6vw, 2.1rem);
  font-weight: 700;
  align-content: center;
  text-shadow: 2px 2px 0 #7d161c;
}

/* A role has the same color in the picture and in the playbill. */
.role-onlooker { --role: #a59478 }
.role-patient { --role: var(--red) }
.role-tied { --role: #f2a900 }
.role-untreated { --role: var(--blue) }
.role-best { --role: #6d3d94 }

.theater {
  display: block;
  align-self: start;
  width: 100%;
  border-radius: 10px;
  box-shadow: 0 0 0 2px #b98a32, 0 12px 30px #0008;
  font-family: var(--font-heading);
  text-anchor: middle;
  user-select: none;
}

.theater text { dominant-baseline: central }
.theater .ground { fill: var(--sawdust) }
.divider { stroke: var(--paper); stroke-width: 3; stroke-dasharray: 9 7 }
.round-title { fill: var(--ink); font-size: 19px; font-weight: 700; text-anchor: start }
.scale-hint { fill: var(--faded-ink); font-size: 14px; text-anchor: end }
.scale-hint.low { text-anchor: start }
.round-title, .scale-hint { stroke: var(--sawdust); stroke-width: 5; stroke-linejoin: round; paint-order: stroke }
.round-title { stroke-width: 9 }
.act-hook { touch-action: pan-y pinch-zoom }
.act-hook :is(.ground, .gap, .person:not(.on-stage)) { cursor: grab }

@keyframes appear { from { opacity: 0 } }

.house {
  display: grid;
  grid-template-columns: minmax(0, 1fr) var(--playbill-width);
  gap: 1rem;
}

.playbill {
  display: grid;
  grid-template-columns: minmax(0, 1fr);
  gap: 0.6rem;
  align-content: start;
  padding: 0.9rem 1.1rem;
  border-radius: 10px;
  background: var(--paper);
  box-shadow: inset 0 0 0 5px var(--paper), inset 0 0 0 6px #c9a869, 0 12px 30px #0008;
  line-height: 1.35;
  overflow-wrap: anywhere;
}

.playbill :is(h2, p) { margin: 0 }
.playbill h2 { color: var(--red); font-size: 1.25em; font-weight: 700 }
.aside { color: var(--faded-ink); font-size: 0.92em; font-style: italic }

/* The story has a steady height, so that the slider below it stays under the hand that drags it. */
.story {
  display: flex;
  flex-direction: column;
  gap: 0.55rem;
  min-height: 23em;
  padding-bottom: 0.8rem;
  border-bottom: 3px double #c9a869;
}

.story.with-record { min-height: 28.6em }

.buttons { display: flex; flex-wrap: wrap; order: 1; gap: 0.5rem; margin-top: auto }
.buttons button { flex: auto; min-height: 2.6em; font-size: 1em }
.buttons.abreast { flex-wrap: nowrap; gap: 0.35rem }
.buttons.abreast button { min-width: 0; padding: 0.2rem 0.5rem; line-height: 1.1; white-space: normal; overflow-wrap: normal }
.buttons .slider { width: 100% }
.buttons .primary { font-weight: 700 }

.slider { display: grid; grid-template-columns: auto 1fr 2.6em; gap: 0.6rem; align-items: center; font-size: 1em }
.slider > * { grid-column: auto }
.slider input { width: 100%; min-width: 0 }
.slider b { text-align: end; white-space: nowrap }

@media (max-width: 56rem) {
  .house { grid-template-columns: minmax(0, 1fr) }
  .story, .story.with-record { min-height: 0 }

  /* The buttons stay in reach while the theater is in view. */
  .buttons { position: sticky; bottom: 0; padding: 0.4rem 0; background: var(--paper) }

  /* Act VI's stay even on a screen that the theater fills. */
  .act-bottle + .playbill { margin-bottom: 3.6em }
  .act-bottle + .playbill .buttons { position: fixed; inset: auto 0 0; z-index: 5; padding-inline: 1.6rem }
}

.desk { display: flex; flex-wrap: wrap; gap: 0.4rem }
.desk > button { background: none; color: var(--paper); box-shadow: none }
.desk > button:hover { background: #ffffff1a }
.desk > button:focus-visible { outline: 2px solid var(--gold) }
dialog h2 { color: var(--red) }

.acts { display: flex; gap: 0.4rem; margin: 0 0 0.8rem; padding: 0; border: 0; box-shadow: none; overflow: visible }

.acts [role="tab"] {
  flex: auto;
  gap: 0.45em;
  justify-content: center;
  min-width: 0;
  min-height: 2.2rem;
  margin: 0;
  padding: 0.2rem;
  border: 0;
  border-radius: var(--radius);
  background: #ffffff14;
  box-shadow: none;
  color: var(--paper);
  font-family: var(--font-heading);
  line-height: 1.1;
  white-space: normal;
}

.acts [role="tab"]:hover { background: #ffffff2b }
.acts [role="tab"]:focus-visible { outline: 2px solid white; outline-offset: 1px }
.acts [role="tab"][aria-selected="true"] { background: var(--gold); color: var(--ink) }
.page [role="tabpanel"] { margin: 0; padding: 0 }

.tally { display: grid; grid-template-columns: repeat(3, 1fr); gap: 0.4rem; margin: 0; text-align: center }
.tally div { display: block; padding: 0.2rem; border-radius: 4px; background: #fffdf6 }
.tally dt { color: var(--faded-ink); font-size: 0.9em }
.tally dd { margin: 0; font: 700 1.25em var(--font-heading) }
.findings :is(dt, dd) { font-size: 0.86em }

/* The playbill waits for the wrapper to come off, so as not to spoil the label. */
@media (prefers-reduced-motion: no-preference) {
  .story:has(.findings) > :not(.buttons) { animation: appear 0.4s 1.1s backwards }
}

.patter { color: #5b2d73; font-size: 1.08em; font-style: italic }
.ask { padding-left: 0.7rem; border-left: 4px solid var(--blue) }
.ask::before { content: "Ask the class: "; color: var(--blue); font-weight: 700 }

@media (max-width: 56rem) {
  .acts [role="tab"] { flex-direction: column; gap: 0; justify-content: start; font-size: 0.85rem }
}

@media (max-width: 40rem) {
  .page { padding-inline: 0.5rem }
  .desk { flex: 1 0 100%; gap: 0; justify-content: space-between }
  .desk > button { padding-inline: 0.4rem; font-size: 0.95rem }
  .acts { gap: 0.2rem }
  .acts [role="tab"] { flex: 1; min-width: min-content; font-size: 0.72rem }
  .acts [role="tab"]:last-child { flex-grow: 2.2 }
}
