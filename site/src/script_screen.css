article { padding-top: 1rem; border-top: 1px solid var(--border); break-inside: avoid }
h2 { margin-bottom: 0.4rem; font-size: 0.9rem; color: var(--primary-text) }
.words { max-width: 44rem; font-size: 1.6rem; line-height: 1.45 }
.pause { margin-top: 0.5rem; font-style: italic; color: var(--muted-foreground) }

@media print { .on-screen { display: none } }
