.unreachable { display: flex; gap: 1rem; align-items: center; padding: 1.5rem; color: var(--destructive); background: var(--destructive-soft); border: 2px dashed; border-radius: 1.25rem }
.unreachable > :global(svg) { flex: none; width: 2.5rem; height: 2.5rem }
.unreachable p { color: var(--foreground); overflow-wrap: anywhere }
