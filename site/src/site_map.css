.legend { display: flex; flex-wrap: wrap; gap: 0.25rem 1rem; margin: 0.6rem 0 0; padding: 0; font-size: 0.8125rem; color: var(--muted-foreground); list-style: none }
.legend li { display: flex; gap: 0.375rem; align-items: center; margin: 0 }
.swatch { width: 0.875rem; height: 0.875rem; background: var(--heat); border: 1px solid var(--heat-ink); border-radius: 0.25rem }
.line { width: 1.5rem; border-top: 4px solid var(--way) }
.line.way-out { border-top-style: dashed }
