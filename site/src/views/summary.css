.headline { padding-inline-start: 1rem; border-inline-start: 5px solid var(--tone) }
.headline h1 { font-size: clamp(1.6rem, 2.7vw, 2.3rem); line-height: 1.1 }
.headline p { max-width: 48rem; min-height: 2lh; margin-top: 0.5rem; font-size: 1rem }
.silence { font-weight: 600 }
.local-falls { margin-top: 0.4rem; color: var(--fall); font-size: 1rem; font-weight: 600; overflow-wrap: anywhere }
.local-falls .link { max-width: 100%; color: inherit; font: inherit }

.trend-cards { display: grid; grid-template-columns: repeat(3, 1fr); gap: 1.25rem }
.trend-card + .trend-card { padding-inline-start: 1.25rem; border-inline-start: 1px solid var(--border) }
.trend-card h3 { display: flex; align-items: center; gap: 0.5rem; font: 600 0.9rem var(--font-sans) }
.trend-card strong { display: block; color: var(--series); font-size: 2rem; line-height: 2.75rem; letter-spacing: -0.02em }
.trend-card strong.withheld { color: var(--muted-foreground); font-size: 1.3rem; font-weight: 400 }
.trend-card p { font-size: 0.85rem }
.trend-card p:last-child { margin-top: 0.15rem; color: var(--muted-foreground); font-size: 0.78rem }

@media (max-width: 640px) {
  .trend-cards { grid-template-columns: 1fr; gap: 0.6rem }
  .trend-card { display: grid; grid-template-columns: 1fr auto; align-items: center }
  .trend-card + .trend-card { padding: 0.6rem 0 0; border: 0; border-top: 1px solid var(--border) }
  .trend-card strong { grid-area: 1 / 2 / 4; font-size: 1.5rem }
  .trend-card strong.withheld { font-size: 1rem }
}
