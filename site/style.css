@import "stet/look";

@palette { color: #1f6b4a; gray: warm }

:root {
  --font-size: 15px;
  --font-heading: "Iowan Old Style", "Palatino Linotype", Charter, Georgia, serif;
  --radius: 10px;
}

h1 { font-size: 1.9rem }
h2 { font-size: 1.3rem }
.brand { font-family: var(--font-heading); font-size: 1.1rem }
.for-guest { max-width: 52rem }
.short { max-width: 28rem }

.signed-out { visibility: hidden }
.sign-in-again { width: 26rem; border: 0; background: none; box-shadow: none }
.sign-in-again[open] { display: grid; gap: 1rem }
.sign-in-again > .row { order: -1 }
.sign-in-again::backdrop { background: var(--background) }
fieldset[name=code] { display: contents }
