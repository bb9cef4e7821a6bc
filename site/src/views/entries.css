.entry-form { grid-area: 5 / 1 / 6 / -1; display: grid; grid-template-columns: minmax(0, 1fr) auto auto; gap: 0.4rem; margin-top: 0.6rem }
.entry-form > * { align-self: end; margin: 0 }
.entry-form p { grid-column: 1 / -1; font-size: 0.85rem }

.panel:focus { outline: none }
.entries { max-height: 22rem; padding: 0; overflow-y: auto; font-size: 0.85rem; list-style: none }
.entries li { display: grid; grid-template-columns: minmax(0, 1fr) auto; align-items: center; gap: 0 0.5rem; margin: 0; padding-block: 0.4rem; border-top: 1px solid var(--border); overflow-wrap: anywhere }
.entries small { color: var(--muted-foreground); font-size: 0.8rem }
.entries button { grid-area: 1 / 2 / 3 }
