.gap-sheet { width: min(28rem, 100vw); max-width: none; overflow-wrap: anywhere; scroll-padding-bottom: 14rem }
.gap-sheet::backdrop { background: #0002; backdrop-filter: none }

header { display: flex; align-items: center; justify-content: space-between }
h3 { font: 600 1rem var(--font-sans) }

.month-totals { display: flex; flex-wrap: wrap; gap: 0.5rem 1.5rem }
dt { color: var(--muted-foreground); font-size: 0.78rem }
dd { margin: 0; font-size: 1.25rem; font-weight: 600 }

.ranking { margin: 0; padding: 0; list-style: none }
.ranking li { display: grid; grid-template: minmax(1.9rem, auto) auto auto auto / minmax(0, 1fr) auto auto; align-items: center; gap: 0 0.75rem; margin: 0; padding: 0.6rem 0; border-top: 1px solid var(--border) }
.ranking small { grid-area: 2 / 1 / 3 / -1; color: var(--muted-foreground) }
.after-zero { grid-area: 3 / 1 / 4 / -1; font-size: 0.85rem; font-weight: 600 }
.chosen { background: var(--selected); box-shadow: 0.5rem 0 var(--selected), -0.5rem 0 var(--selected) }
p.chosen { padding-block: 0.5rem }

.weight { grid-area: 4 / 1 / 5 / -1; height: 5px; margin-top: 0.3rem; border-radius: 3px; background: var(--gap) }
.doubted .weight { background: var(--doubt) }
.stake { font-weight: 600 }
.settled { grid-column: span 2; display: flex; align-items: center; gap: 0.3rem; color: var(--steady); font-weight: 600 }

.so-far {
  position: sticky;
  bottom: 0;
  display: grid;
  padding: 0.6rem 0.9rem;
  border-inline-start: 4px solid var(--tone);
  background: var(--tint);
  box-shadow: 0 1.5rem 0 0.6rem var(--popover), 0 0 0 0.6rem var(--popover);
}
.silence { font-size: 0.78rem }
