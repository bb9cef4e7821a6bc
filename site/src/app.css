.page { max-width: 88rem; margin-inline: auto; padding: 0 clamp(0.75rem, 2.5vw, 2rem) 3rem }

header {
  display: flex;
  flex-wrap: wrap;
  align-items: center;
  gap: 0.4rem 1rem;
  padding-block: 0.7rem;
  border-bottom: 1px solid var(--border);
}

.name { display: flex; align-items: center; gap: 0.5rem; color: var(--primary-text); font-weight: 700 }

main { display: grid; grid-template-columns: minmax(0, 1fr) 21.5rem; gap: 1.1rem; margin-top: 1.1rem }
.evidence, .context { display: grid; grid-template-columns: minmax(0, 1fr); gap: 1.1rem }
.evidence { grid-template-rows: auto auto auto 1fr }
.evidence:focus { outline: none }

/* A file can make one column far longer than the other, so its panels keep their own heights. */
.of-file, .of-file .context { align-items: start }

.question { scroll-margin-top: 5rem; display: flex; flex-wrap: wrap; align-items: center; justify-content: space-between; gap: 0.5rem 1rem }
.question > * { display: flex; flex-wrap: wrap; align-items: center; gap: 0.4rem; min-width: 0; overflow-wrap: anywhere }
.question select { width: auto; max-width: min(16rem, 100%) }
.question .link { max-width: 100%; font-weight: 700; text-align: start }

@media (max-width: 1200px) {
  main { grid-template-columns: minmax(0, 1fr) }
  .context { grid-template-columns: repeat(2, minmax(0, 1fr)) }
}

/* The other three panels stack beside a long list of districts. */
@media (640px < width <= 1200px) {
  .long .context { grid-template-rows: auto auto 1fr }
  .long .context > :global(:first-child) { grid-row: span 3 }
}

@media (max-width: 640px) {
  .context { grid-template-columns: minmax(0, 1fr) }
  .question p { font-size: 0.78rem }
}
