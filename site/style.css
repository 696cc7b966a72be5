@import "stet/look";

@palette { color: #1f6b4a; gray: warm }

:root {
  --font-size: 15px;
  --font-heading: "Iowan Old Style", "Palatino Linotype", Charter, Georgia, serif;
  --radius: 10px;
}

h1 { font-size: 1.9rem }
h2 { font: 600 1.35rem/1.25 var(--font-heading) }
.brand { font-family: var(--font-heading); font-size: 1.1rem }
.for-guest { max-width: 52rem }
.short { max-width: 28rem }
.two-lines { display: grid }
.two-lines small { color: var(--muted-foreground) }
.row-actions { flex-wrap: nowrap; justify-content: end }
.fine-print { flex-wrap: nowrap; font-size: 0.9rem }
.fine-print svg { flex: none }

.medallion {
  display: inline-grid;
  flex: none;
  place-items: center;
  width: 2.6rem;
  height: 2.6rem;
  border-radius: 50%;
  color: var(--primary-text);
  background: color-mix(in oklab, var(--primary) 13%, transparent);
}

.medallion svg { width: 1.3rem; height: 1.3rem }

.signed-out { visibility: hidden }
.sign-in-again { width: 26rem; border: 0; background: none; box-shadow: none }
.sign-in-again[open] { display: grid; gap: 1rem }
.sign-in-again > .row { order: -1 }
.sign-in-again::backdrop { background: var(--background) }
fieldset[name=code] { display: contents }
