.ledger { grid-column: 1 / -1 }
header { display: flex; flex-wrap: wrap; align-items: center; justify-content: space-between; gap: 0.5rem 1rem }

.diamond[role="img"] { display: inline-block; margin: 0 0.5rem 0.1rem }

.ledger :global(tr:not(:hover)) { --row-background: var(--card) }
.ledger :global(:is(th, th *)) { white-space: pre }
.ledger :global(th button) { height: auto; text-align: inherit }
.ledger :global(td) { height: auto; padding-block: 0.45rem }

/* Ten columns have to fit a window that's 1,280 pixels wide. */
.ledger :global(th) { font-size: 0.8rem }
.ledger :global(:is(td, th):not(:first-child)) { padding-inline: 0.15rem 0.5rem }
.ledger :global(:is(td, th):last-child) { padding-inline-end: 0.75rem }
.ledger :global(td.estimated-column) { background: color-mix(in srgb, var(--gap) 9%, var(--card)) }
.muted { font-size: 0.85rem }

.whole td { border-top: 2px solid var(--foreground); font-weight: 700; font-variant-numeric: tabular-nums }
.whole td + td { text-align: end }

/* The names are pinned, so a long one mustn't cover the figures. */
.row-name { display: block; width: max-content; max-width: min(20rem, 42vw); white-space: normal; overflow-wrap: anywhere }

.long :global(.pin-first) { max-height: 75vh }
.long .whole td { position: sticky; bottom: 0; background: var(--card) }

/* A phone has room for a name and its two changes. */
@media (max-width: 640px) {
  .row-name { max-width: 28vw }
}
