.truth { display: grid; gap: 0.6rem; padding-top: 0.9rem; border-top: 1px solid var(--border) }
.swatch { margin-inline-end: 0.5rem; border-top-width: 7px; opacity: 0.4; vertical-align: middle }
p, ul { max-width: none }
ul { margin: 0; font-size: 0.85rem }
