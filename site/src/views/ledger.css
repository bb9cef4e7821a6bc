.ledger { grid-column: 1 / -1 }
header { display: flex; flex-wrap: wrap; align-items: center; justify-content: space-between; gap: 0.5rem 1rem }

.ledger :global(td.estimated-column) { background: color-mix(in srgb, var(--gap) 9%, var(--card)) }

.whole td { border-top: 2px solid var(--foreground); font-weight: 700; font-variant-numeric: tabular-nums }
.whole td + td { text-align: end }
