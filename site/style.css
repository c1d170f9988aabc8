@import "stet/look";

/* The green of the benches, on the buff of a catalog card, with a date stamp's violet ink. */
@palette { color: #1f5c4a; gray: warm }

:root {
  --font-heading: "Iowan Old Style", "Palatino Linotype", Palatino, Georgia, "Liberation Serif", serif;
  --font-typed: ui-monospace, "SF Mono", Menlo, Consolas, "Liberation Mono", monospace;
  --radius: 6px;
  --gutter: clamp(0.9rem, 3vw, 2rem);
  --desk: light-dark(#f6f2e9, #171614);
  --paper: light-dark(#fffdf8, #211f1c);
  --rule: light-dark(#e3dbc9, #38342e);
  --stamp: light-dark(#4b3d9e, #b9b0f5);
  --sitting: light-dark(#dcebe0, #24382f);
}

body, .shell { background: var(--desk) }
.shell > header {
  padding-inline: max(var(--gutter), (100% - 82rem) / 2 + var(--gutter));
  border-color: var(--rule);
  background: var(--paper);
}

/* The warning about unsaved changes takes the bar's place at the top, so it can't be scrolled away. */
.shell:has(> .unsaved) > header { position: relative }
.shell > .unsaved { position: sticky; top: 0; z-index: 5 }

.brand { font-family: var(--font-heading); font-size: 1.2rem }
.brand img { width: 1.6rem; height: 1.6rem }
main.flow { max-width: 82rem; padding-inline: var(--gutter) }
h1 { font-size: 2.1rem; letter-spacing: -0.01em }
h2 { font-family: var(--font-heading); font-size: 1.35rem }

.paper {
  --background: var(--paper);
  display: grid;
  grid-template-columns: minmax(0, 1fr);
  gap: 0.9rem;
  align-content: start;
  padding: 1.25rem;
  border: 1px solid var(--rule);
  border-radius: var(--radius);
  background: var(--paper);
  box-shadow: 0 1px 2px rgb(60 45 10 / 6%);
}

.paper > * { max-width: none; margin: 0 }
dialog:not(.confirm) { width: 33rem }
.typed { font-family: var(--font-typed) }

.with-aside { display: grid; grid-template-columns: minmax(0, 1fr) 20.5rem; gap: 1.25rem; align-items: start }
.with-aside > aside { position: sticky; top: 4.5rem; max-height: calc(100dvh - 5.5rem); overflow-y: auto }
.pair { display: grid; grid-template-columns: repeat(2, minmax(0, 1fr)); gap: 0.75rem; align-items: start }
.pair input, .pair select { width: 100%; min-width: 0 }
.fields { display: flex; flex-wrap: wrap; gap: 0.75rem }
.fields > label { flex: 2 1 9rem; min-width: 0 }
.fields > label:has([inputmode]) { flex: 1 1 5.5rem }
.fields input, .fields select { width: 100%; min-width: 0 }
legend { font-weight: 600 }

@media (max-width: 62rem) {
  .with-aside { grid-template-columns: minmax(0, 1fr) }
  .with-aside > aside { position: static; order: -1; max-height: none }
}

/* Each standing has one color, wherever it's drawn. */
[data-standing] { --tone: var(--muted-foreground); --wash: var(--secondary) }
[data-standing="held"] { --tone: var(--stamp); --wash: light-dark(#edeafb, #2d2947) }
[data-standing="awaited"] { --tone: var(--primary-text); --wash: var(--sitting) }
[data-standing="slow"], [data-standing="guessed"] { --tone: var(--warning); --wash: light-dark(#fcecc8, #3d3015) }
[data-standing="overdue"], [data-standing="skipped"] {
  --tone: var(--destructive);
  --wash: light-dark(#fce4df, #452220);
}

.badge[data-standing] { color: var(--tone); background: var(--wash) }

/* On a tablet the bar has no room for the name. */
@media (48rem <= width < 58rem) {
  .brand span { position: absolute; clip-path: inset(50%); pointer-events: none }
}

@media (max-width: 40rem) {
  h1 { font-size: 1.7rem }
  .paper { padding: 1rem }
}
