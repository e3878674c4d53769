@import "stet/look";

/* Red and white are Cologne's colors. */
@palette { color: #c8102e; gray: warm }

:root {
  --font-heading: "Iowan Old Style", "Palatino Linotype", Palatino, Georgia, serif;
  --gold: #f6c445;
  --gold-edge: #b5830d;
}

/* A string of bunting hangs across the top of each screen. */
@media screen {
  main.flow { padding-top: 3rem }
  main.flow::before {
    content: "";
    position: absolute;
    inset-inline: 0;
    margin-top: -3rem;
    height: 1rem;
    background: repeating-linear-gradient(90deg, var(--primary) 0 1.5rem, var(--gold) 0 3rem);
    mask: conic-gradient(from -32deg at 50% 100%, #000 64deg, transparent 0) 0 0 / 1.5rem 100%;
  }
}

/* A title, a name or a room may be one word that's wider than a phone. */
body { overflow-wrap: anywhere }
.list small { white-space: normal }
[role=option] { padding-block: 0.25rem; white-space: normal }

.joke-search { width: min(100%, 28rem) }
dialog.roomy { width: 36rem }
.time { font-variant-numeric: tabular-nums }
.excerpt { display: -webkit-box; -webkit-box-orient: vertical; -webkit-line-clamp: 1; overflow: hidden; color: var(--muted-foreground); font-weight: 400 }

/* A joke's text */
.words { font-family: var(--font-heading); font-size: 1.08rem; white-space: pre-line }
.on-stage { max-width: none; padding: 1.5rem 1.75rem; font-size: 1.3rem; line-height: 1.5; background: var(--selected); border-radius: var(--radius) }

/* Signing in */
.sign-in { width: 100%; max-width: 24rem; margin-inline: auto }
.signed-out { visibility: hidden }
.sign-in-again { width: 26rem; border: 0; background: none; box-shadow: none }
.sign-in-again[open] { display: grid; gap: 1rem }
.sign-in-again > .row { order: -1 }
.sign-in-again::backdrop { background: var(--background) }
fieldset[name=code] { display: contents }

/* On a phone, a speech's rows need the room for their marks. */
@media (max-width: 30rem) { :is(#order, .shortlist) .track { display: none } }
