.stats { display: grid; grid-template-columns: repeat(3, 1fr); gap: 0.5rem }
.stats > div { min-width: 0; padding: 0; border: 0 }

.crew-links { margin: 0 -0.5rem; padding: 0; list-style: none }
.crew-links li { margin: 0 }
.crew-links a { display: flex; gap: 0.5rem; align-items: center; justify-content: space-between; padding: 0.375rem 0.5rem; color: inherit; text-decoration: none; border-radius: var(--radius) }
.crew-links a:hover { background: var(--secondary) }
.crew-links b { font-weight: 600; overflow-wrap: anywhere }
.crew-links small { display: block; color: var(--muted-foreground) }
.crew-links .row { --gap: 0.25rem; justify-content: end }
