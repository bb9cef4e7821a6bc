.months { display: grid; margin-inline: -0.4rem }
.months button { min-height: 0; padding: 0.2rem 0.4rem; border-radius: 6px }
.months button:hover { background: var(--secondary) }
.months button:nth-child(4) { margin-top: 0.4rem }
