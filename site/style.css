@import "stet/look";

@palette { color: #1f6b4a; gray: warm }

:root {
  --font-size: 15px;
  --font-heading: "Iowan Old Style", "Palatino Linotype", Charter, Georgia, serif;
  --radius: 10px;
  --hope: light-dark(#c98512, #f0b556);
  --better: light-dark(#2b8a5c, #5cc592);
  --amber: #f2b824;
  --amber-text: light-dark(#946800, #f2c34d);
  --worse: light-dark(#c2452a, #f08568);
}

h1 { font-size: 1.9rem }
h2 { font: 600 1.35rem/1.25 var(--font-heading) }
.brand { font-family: var(--font-heading); font-size: 1.1rem }
.for-guest { max-width: 52rem }
.for-guest :is(form:not(.short), .alert) { max-width: none }
.short { max-width: 28rem }
.two-lines { display: grid }
.two-lines small { color: var(--muted-foreground) }
.row-actions { flex-wrap: nowrap; justify-content: end }
.back { display: inline-flex; align-items: center; gap: 0.3rem; width: fit-content; text-decoration: none }
.back + * { margin-top: 0.5rem }
.verdict { align-self: start; margin: 0 }
.fine-print { flex-wrap: nowrap; font-size: 0.9rem }
.fine-print svg { flex: none }

.seal {
  display: flex;
  align-items: center;
  gap: 1rem;
  padding: 1rem 1.25rem;
  border: 1px dashed var(--hope);
  border-radius: var(--radius);
  background: color-mix(in oklab, var(--hope) 12%, var(--card));
}

.seal svg { flex: none; width: 2rem; height: 2rem; color: var(--hope) }
.seal p { margin: 0 }

.medallion {
  display: inline-grid;
  flex: none;
  place-items: center;
  width: 2.6rem;
  height: 2.6rem;
  border-radius: 50%;
  color: var(--primary-text);
  background: color-mix(in oklab, var(--primary) 13%, transparent);
}

.medallion svg { width: 1.3rem; height: 1.3rem }

.signed-out { visibility: hidden }
.sign-in-again { width: 26rem; border: 0; background: none; box-shadow: none }
.sign-in-again[open] { display: grid; gap: 1rem }
.sign-in-again > .row { order: -1 }
.sign-in-again::backdrop { background: var(--background) }
fieldset[name=code] { display: contents }
