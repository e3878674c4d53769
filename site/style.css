@import "stet/look";

/* Red and white are Cologne's colors. */
@palette { color: #c8102e; gray: warm }

:root {
  --font-heading: "Iowan Old Style", "Palatino Linotype", Palatino, Georgia, serif;
  --gold: #f6c445;
  --gold-edge: #b5830d;
}

dialog.roomy { width: 36rem }
.time { font-variant-numeric: tabular-nums }
.excerpt { display: -webkit-box; -webkit-box-orient: vertical; -webkit-line-clamp: 1; overflow: hidden; color: var(--muted-foreground); font-weight: 400 }

/* A joke's text */
.words { font-family: var(--font-heading); white-space: pre-line; overflow-wrap: anywhere }
.on-stage { max-width: none; padding: 1.5rem 1.75rem; font-size: 1.3rem; line-height: 1.5; background: var(--selected); border-radius: var(--radius) }

/* Signing in */
.sign-in { width: 100%; max-width: 24rem; margin-inline: auto }
.signed-out { visibility: hidden }
.sign-in-again { width: 26rem; border: 0; background: none; box-shadow: none }
.sign-in-again[open] { display: grid; gap: 1rem }
.sign-in-again > .row { order: -1 }
.sign-in-again::backdrop { background: var(--background) }
fieldset[name=code] { display: contents }
