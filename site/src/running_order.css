.cue { display: flex; flex: 1; align-items: center; gap: 0.75rem; min-width: 0 }
.place { min-width: 1.5rem; font: 700 1.3rem var(--font-heading); text-align: center; color: var(--primary-text) }
.about { display: grid; flex: 1; justify-items: start }
.about a { font-weight: 600; color: inherit; text-decoration: none }
.about a:hover { text-decoration: underline }
.about small { color: var(--muted-foreground) }
.pinned { margin: 0.5rem 0 0; padding: 0; list-style: none }
.pinned li { display: flex; align-items: center; gap: 0.75rem; padding: 0.25rem 0.75rem; border: 1px solid var(--border); border-radius: var(--radius) }
