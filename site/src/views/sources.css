.sources { margin-inline-start: auto }
.sources:focus { outline: none }

.wanted { max-width: 46rem; margin: 2rem auto 0 }
h1, h2 { margin: 0 }
.wanted h1 { font-size: 1.8rem }

.refusal { gap: 0.5rem; margin-top: 1.1rem; border-inline-start: 5px solid var(--tone); overflow-wrap: anywhere }
.refusal h2 { color: var(--tone) }
.refusal p, .refusal ul { max-width: none }

@media (max-width: 640px) {
  .sources { width: 100% }
}
