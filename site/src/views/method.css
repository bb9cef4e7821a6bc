footer { margin-top: 2rem }
.points { display: grid; grid-template-columns: repeat(auto-fit, minmax(min(20rem, 100%), 1fr)); gap: 1.25rem 2.5rem; margin-top: 1rem }
h3 { margin-bottom: 0.25rem; font: 600 0.95rem var(--font-sans) }
