.bookend { display: flex; align-items: center; gap: 0.75rem }
.bookend:empty { display: none }
.bookend:has(.about) { padding: 0.6rem 0.75rem; background: var(--selected); border-radius: var(--radius) }
.about { display: grid; flex: 1; min-width: 0 }
.about small { color: var(--muted-foreground) }
