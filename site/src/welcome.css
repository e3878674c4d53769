.welcome { display: grid; grid-template-columns: repeat(auto-fit, minmax(min(100%, 22rem), 1fr)); align-items: center; gap: 2rem; min-height: 80dvh }
h1 { font-size: clamp(2rem, 5vw, 3.25rem); line-height: 1.05 }
.lead { font-size: 1.25rem }
ol { padding-inline-start: 1.25rem; font-size: 1rem; line-height: 1.7; color: var(--muted-foreground) }
li::marker { font-weight: 700; color: var(--primary-text) }
.doors { display: flex; gap: 0.6rem }
.doors i { width: 3rem; height: 4.4rem; background: var(--gold); border: 0.4rem solid var(--primary); border-bottom: 0; border-radius: 1.5rem 1.5rem 0 0 }
