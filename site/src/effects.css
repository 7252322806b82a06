.effects { display: grid; gap: 0.6rem; margin: 0; padding: 0; list-style: none }
.effects:empty { display: none }
.effects li { display: grid; grid-template-columns: 1fr auto; gap: 0 0.5rem; align-items: center; margin: 0 }
.effects b { font-weight: 600; overflow-wrap: anywhere }
.effects small { grid-column: 1 / -1; color: var(--muted-foreground) }
.effects .jobs { grid-column: 1 / -1; font-size: 0.875rem; overflow-wrap: anywhere }
