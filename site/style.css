/* What the whole page shares. Each part has a sheet of its own, beside its views in src/. */
@import "stet/look";

@palette { color: #b3282d; gray: warm }

:root {
  --night: #17262b;
  --paper: #fbf1d8;
  --sawdust: #f3e2b8;
  --ink: #33211a;
  --faded-ink: #6b5440;
  --gold: #f0bd4f;
  --red: #b3282d;
  --blue: #1c6591;
  --green: #256b37;
  --font-heading: Rockwell, Superclarendon, "Roboto Slab", "DejaVu Serif", Georgia, serif;
  --font-sans: Charter, Georgia, "Liberation Serif", serif;
  --font-size: clamp(1.0625rem, min(1.2vw, 2.15vh), 1.5rem);
  --radius: 6px;
}

body {
  min-height: 100dvh;
  background: radial-gradient(ellipse at 40% 30%, #28434a, var(--night) 75%) var(--night);
}

dialog h2 { color: var(--red) }

/* A role has the same color in the picture and in the playbill. */
.role-onlooker { --role: #a59478 }
.role-patient { --role: var(--red) }
.role-tied { --role: #f2a900 }
.role-untreated { --role: var(--blue) }
.role-best { --role: #6d3d94 }

@keyframes appear { from { opacity: 0 } }
