/* A reversed row starts scrolled to its end, so a narrow screen opens on the latest months. */
.scroller { display: flex; flex-direction: row-reverse; overflow-x: auto; scroll-padding-left: var(--names-width) }

table { flex: none; width: 100%; min-width: 47rem; border-collapse: separate; border-spacing: 0; table-layout: fixed }
th, td { height: auto; padding: 1px; border: 0 }
thead th { padding: 0.2rem 0; font-size: 0.68rem; font-weight: 400; line-height: 1.2; text-align: center; vertical-align: bottom }
thead b { display: block; color: var(--foreground) }

.corner, tbody th {
  position: sticky;
  left: 0;
  z-index: 2;
  width: var(--names-width);
  overflow: hidden;
  background: var(--card);
  color: var(--foreground);
  font-size: 0.8rem;
  font-weight: 400;
  text-overflow: ellipsis;
  white-space: nowrap;
}

.panel { container-type: inline-size }
.long { align-items: start; max-height: 75vh }
.long thead { position: sticky; top: 0; z-index: 3; background: var(--card) }
.long .square { scroll-margin-top: 2.5rem }

/* Where the months all fit, they stick to the window, and the grid needn't scroll. */
@container (min-width: 47rem) {
  .long { max-height: none; overflow: visible }
}

.whole th { font-weight: 700 }
.whole > * { padding-bottom: 0.5rem }
.link { font-size: inherit }

.square, .sample { display: grid; place-content: center; font-size: 0.7rem; line-height: 1 }
.square { position: relative; width: 100%; height: 1.55rem; min-height: 0; padding: 0; border-radius: 3px }
.square:is(:hover, :focus-visible) { z-index: 1; outline: 2px solid var(--foreground); outline-offset: -1px }
.square .diamond { position: absolute; top: 1px; right: 1px }

.shade-complete, .shade-late { background: light-dark(#d9ebe6, #1d3734); color: light-dark(#09655f, #4fd1c5) }
.shade-phoned { background: var(--steady); color: var(--card) }
.shade-small_gap { background: color-mix(in srgb, var(--gap) 24%, var(--card)); color: var(--foreground) }
.shade-large_gap, .shade-missing { background: var(--gap); color: light-dark(#2b1a00, #fff); font-weight: 600 }
.shade-too_little { background: light-dark(#6b3208, #ffd699); color: var(--card); font-weight: 600 }
.shade-doubted { background: color-mix(in srgb, var(--doubt) 22%, var(--card)); color: var(--doubt); font-weight: 700 }
.shade-zero { border: 1.5px solid var(--reported); background: var(--card); color: var(--reported); font-weight: 700 }

/* The year is repeated only for a screen on which its first month may be scrolled away. */
@media (min-width: 841px) {
  thead .repeated { display: none }
}

@media (max-width: 640px) {
  .scroller { --names-width: 7rem }

  /* A name wraps, since only its end may tell it from the next. */
  tbody th, .link { line-height: 1.1; text-align: start; white-space: normal; overflow-wrap: anywhere }
  tbody th { padding-block: 0.15rem }
}
