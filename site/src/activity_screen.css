.activity { max-width: 52rem }
.activity > li { align-items: start }
.activity details { max-width: 34rem; margin-top: 0.125rem; padding: 0; border: 0 }
.activity summary { padding-block: 0.25rem; font-weight: 400 }
.activity summary:not(.danger) { color: var(--muted-foreground) }
