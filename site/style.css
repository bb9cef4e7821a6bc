@import "stet/look";

@palette { color: #0e6b66; gray: warm }

:root {
  --font-size: 15px;
  --font-heading: "Iowan Old Style", Charter, Georgia, "Liberation Serif", serif;
  --paper: light-dark(#f6f3ec, #151413);

  /* Each trend keeps its color wherever it appears. */
  --reported: light-dark(#24324a, #dfe6f3);
  --steady: light-dark(#0b7a73, #4fd1c5);
  --estimated: light-dark(#a85a00, #f5b04c);
  --doubt: light-dark(#7b3fb5, #c9a2f5);
  --fall: light-dark(#b8232f, #ff8f8f);
  --gap: light-dark(#f0a530, #a8690c);
  --hatching: repeating-linear-gradient(135deg, light-dark(#0003, #fff3) 0 1px, transparent 1px 6px);

  /* The chart and the grid share this margin, so that their months line up. */
  --names-width: 10rem;
}

html, body { background: var(--paper) }

h1, h2 { font-family: var(--font-heading); letter-spacing: -0.01em }
h2 { font-size: 1.3rem }
p, ul { margin-block: 0 }
hgroup p { margin-top: 0.25rem }

.panel {
  display: grid;
  grid-template-columns: minmax(0, 1fr);
  align-content: start;
  gap: 0.9rem;
  padding: 1.25rem;
  border: 1px solid var(--border);
  border-radius: 12px;
  background: var(--card);
  --background: var(--card);
}

.hint { color: var(--muted-foreground); font-size: 0.85rem }

.series-reported { --series: var(--reported) }
.series-steady { --series: var(--steady) }
.series-truth { --series: light-dark(#2f8cf0, #5aa9ff) }
.series-estimated { --series: var(--estimated); --stroke: dashed }

.swatch { display: inline-block; flex: none; width: 1.25rem; border-top: 3px var(--stroke, solid) var(--series) }

.legend { display: flex; flex-wrap: wrap; gap: 0.3rem 1.25rem; margin: 0; padding: 0; color: var(--muted-foreground); font-size: 0.78rem }
.legend li { display: flex; align-items: center; gap: 0.4rem; margin: 0 }
.sample { width: 1rem; height: 1rem; border: 1px solid var(--border); border-radius: 3px }
.compared { background-color: color-mix(in srgb, var(--reported) 7%, transparent) }
.diamond { width: 7px; height: 7px; background: var(--doubt); outline: 1px solid var(--card); rotate: 45deg }

/* An estimate never looks like a reported number. */
.estimate { color: var(--estimated); font-style: italic }

.tone-fall { --tone: var(--fall); --tint: light-dark(#fbdcd9, #532325) }
.tone-gaps { --tone: light-dark(#8a4a00, #f5b04c); --tint: light-dark(#fce9c4, #4a3512) }
.tone-doubt { --tone: var(--doubt); --tint: light-dark(#ece0f9, #3a2a50) }
.tone-calm { --tone: light-dark(#09655f, #4fd1c5); --tint: light-dark(#dcefea, #173a37) }
.tone-unknown { --tone: light-dark(#57534e, #c4beb6); --tint: light-dark(#e9e6e1, #34312e) }

@media (max-width: 640px) {
  .panel { padding: 0.9rem }
}
