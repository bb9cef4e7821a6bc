.chart {
  position: relative;
  display: flex;
  height: 16rem;
  margin: 0.9rem 0 2rem var(--names-width);
}

.chart::before {
  content: "Visits a month";
  position: absolute;
  inset: 0 auto 0 -5.5rem;
  color: var(--muted-foreground);
  font-size: 0.78rem;
  text-align: center;
  writing-mode: vertical-rl;
  rotate: 180deg;
}

.tick { position: absolute; inset-inline: 0; border-top: 1px solid var(--border) }
.tick span { position: absolute; right: calc(100% + 0.5rem); translate: 0 -50% }
.tick span, .month-name { color: var(--muted-foreground); font-size: 0.72rem }

svg { position: absolute; inset: 0; z-index: 1; width: 100%; height: 100%; overflow: visible; pointer-events: none }
.band { fill: var(--gap); opacity: 0.3 }
.curve { fill: none; stroke: var(--series); stroke-width: 2.25; stroke-linejoin: round; vector-effect: non-scaling-stroke }
.curve.series-estimated { stroke-dasharray: 5 4 }
.curve.series-truth { stroke-width: 9; stroke-linecap: round; opacity: 0.4 }

.month { position: relative; flex: 1 }
.thin { background-image: var(--hatching) }
.month:is(:hover, :focus-visible) { background-color: color-mix(in srgb, var(--reported) 14%, transparent) }
.month-name { position: absolute; top: calc(100% + 0.3rem); left: 50%; line-height: 1.2; text-align: center; translate: -50% }
.month-name b { display: block; color: var(--foreground) }

.dot { position: absolute; left: 50%; z-index: 2; translate: -50% 50% }
.dot:not(.diamond) { width: 5px; height: 5px; border-radius: 50%; background: var(--series) }
.month:is(:hover, :focus-visible) .dot { scale: 1.6 }

.readout {
  position: absolute;
  bottom: 0.5rem;
  left: calc(100% + 0.4rem);
  z-index: 3;
  display: none;
  gap: 0.2rem;
  width: max-content;
  padding: 0.6rem 0.75rem;
  border: 1px solid var(--border);
  border-radius: 8px;
  background: var(--popover);
  box-shadow: 0 6px 20px #0002;
  font-size: 0.85rem;
  pointer-events: none;
}

.second-half .readout { right: calc(100% + 0.4rem); left: auto }
.month:is(:hover, :focus-visible) .readout { display: grid }
.readout p { display: flex; align-items: center; gap: 0.5rem }
.amount { margin-inline-start: auto; padding-inline-start: 0.75rem; color: var(--series); font-weight: 600 }

@media (prefers-reduced-motion: no-preference) {
  path { transition: d 0.35s }
  .dot { transition: bottom 0.35s }
}

@media (max-width: 800px) {
  .chart { height: 13rem; margin-inline: 3.2rem 0 }
  .chart::before, .month:not(.starts-quarter) .month-name { display: none }
  .month .readout { position: fixed; inset: auto 1rem 1rem; width: auto }
}
