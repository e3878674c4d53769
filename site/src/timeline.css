figure { padding-top: 0.75rem }
.bars { display: flex; align-items: end; height: 9rem; background: linear-gradient(var(--border) 1px, transparent 1px) 0 0 / 100% 20%; border-inline-end: 2px dashed var(--gold-edge); border-bottom: 2px solid var(--foreground) }
.bar { display: grid; place-content: end center; padding-bottom: 0.1rem; overflow: hidden; white-space: nowrap; font: 700 0.85rem/1 var(--font-sans); color: var(--primary-foreground); background: var(--primary) padding-box; border-inline: 1px solid transparent; border-radius: 0.6rem 0.6rem 0 0 }
/* The gaps alone would be wider than a phone. */
.bars:has(> :nth-child(100)) .bar { border-inline-width: 0 }
.bar.even { color: #3d2a00; background-color: var(--gold) }
.bar.silent { min-height: 1.2rem; color: var(--foreground); background: none; border-bottom: 3px solid var(--primary) }
.bar.framing { height: 0.5rem; background-color: var(--muted-foreground) }
.pause { height: 0.5rem; background: repeating-linear-gradient(135deg, var(--gold-edge) 0 1px, transparent 0 4px) }
figcaption { display: flex; justify-content: space-between; margin-top: 0.35rem; font-size: 0.8rem; color: var(--muted-foreground) }
