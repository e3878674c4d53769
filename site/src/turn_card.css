.turn { display: grid; grid-template-columns: repeat(auto-fit, minmax(min(100%, 22rem), 1fr)); align-items: start; gap: 1rem 2.5rem }
.turn > .stack { --gap: 0.5rem }
.turn > :empty { display: none }
h3 a { color: inherit; text-decoration: none }
h3 a:hover { text-decoration: underline }

.pad { display: grid; grid-template-columns: repeat(6, minmax(0, 1fr)); gap: 0.25rem }
.pad button { display: grid; place-content: center; gap: 0.15rem; height: 3.6rem; padding: 0; font-size: 0.68rem }
.pad b { font-size: 1.3rem; line-height: 1 }
.pad [aria-pressed=true] { color: var(--primary-foreground); background: var(--primary); border-color: var(--primary) }
.pad[aria-busy=true] { opacity: 0.7 }
.unscored { visibility: hidden }

.given { font-weight: 600 }
.given b { display: inline-grid; place-content: center; width: 2.5rem; height: 2.5rem; margin-inline-end: 0.4rem; font-size: 1.3rem; color: var(--primary-foreground); background: var(--primary); border-radius: 50% }
.remark { flex: 1; font-style: italic; color: var(--muted-foreground) }
