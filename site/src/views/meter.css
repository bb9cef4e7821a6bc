.meter { display: flex; align-items: center; gap: 0.6rem; width: 100%; font-size: 0.85rem }
.meter-label { min-width: 4.2rem; text-align: start }
.meter b { width: 2.5rem; text-align: end }

.track { position: relative; flex: 1; height: 8px; border-radius: 4px; background: var(--accent) }
.fill { display: block; height: 100%; border-radius: inherit; background: var(--steady) }
.bar { position: absolute; inset-block: -4px; border-left: 2px solid var(--foreground) }

.short .fill { background: var(--estimated) }
.short b { color: var(--estimated) }

@media (prefers-reduced-motion: no-preference) {
  .fill { transition: width 0.35s }
}
