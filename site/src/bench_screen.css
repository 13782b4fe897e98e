.computer { display: flex; align-items: center; gap: .75rem; padding-block: .25rem }
.computer > :global(svg) { flex: none; width: 1.25rem; height: 1.25rem; color: var(--muted-foreground) }
.computer a { font-weight: 600 }
.computer small { display: block; font-weight: 400 }
.unanswered, .turned-down { color: var(--primary-text) }
