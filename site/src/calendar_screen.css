.tickets { display: grid; grid-template-columns: repeat(auto-fill, minmax(min(100%, 21rem), 1fr)); gap: 0.75rem; padding: 0; list-style: none }
.ticket { display: flex; align-items: center; gap: 1rem; height: 100%; padding-inline-end: 1rem; overflow: hidden; color: inherit; text-decoration: none; background: var(--card); border: 1px solid var(--border); border-radius: var(--radius) }
.ticket:hover { border-color: var(--primary) }
.stub { display: grid; place-content: center; flex: 0 0 4.5rem; align-self: stretch; text-align: center; color: var(--primary-foreground); background: var(--primary) }
.stub b { font: 700 1.75rem/1 var(--font-heading) }
.past .stub { color: var(--muted-foreground); background: var(--secondary) }
.about { display: grid; flex: 1; padding-block: 0.9rem }
.about small { color: var(--muted-foreground) }
