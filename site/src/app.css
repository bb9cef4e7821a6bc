.page { max-width: 88rem; margin-inline: auto; padding: 0 clamp(0.75rem, 2.5vw, 2rem) 3rem }

header {
  display: flex;
  flex-wrap: wrap;
  align-items: center;
  gap: 0.4rem 1rem;
  padding-block: 0.7rem;
  border-bottom: 1px solid var(--border);
}

.name { display: flex; align-items: center; gap: 0.5rem; color: var(--primary-text); font-weight: 700 }

main { display: grid; grid-template-columns: minmax(0, 1fr); gap: 1.1rem; margin-top: 1.1rem }
.lead { display: grid; gap: 0.7rem }
