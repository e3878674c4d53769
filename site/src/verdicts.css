.rooms { display: inline-flex; align-items: center; gap: 0.2rem; font-size: 0.8rem; color: var(--muted-foreground); vertical-align: middle }
.rooms i { width: 0.8rem; height: 1.15rem; border: 1.5px solid var(--input); border-radius: 0.4rem 0.4rem 1px 1px }
.rooms .lit { background: var(--gold); border-color: var(--gold-edge) }

.meter { display: inline-flex; align-items: baseline; gap: 0.5rem }
.meter b { min-width: 1.6em; text-align: start; font-variant-numeric: tabular-nums }
.track { display: flex; width: 4.5rem; height: 0.5rem; overflow: hidden; background: var(--accent); border-radius: 1rem }
.track i { background: var(--primary) }
