#closer { display: flex; align-items: center; gap: 0.75rem }
#closer:empty { display: none }
#closer:has(p) { padding-inline: 0.75rem }
p { flex: 1; min-width: 0; margin: 0 }
.missing { font-weight: 600; color: var(--primary-text) }
