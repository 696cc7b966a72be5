.subject { display: grid; gap: 0.8rem }
.subject > * { margin: 0 }
.subject > header { display: flex; gap: 0.9rem; align-items: center }
.scale { display: grid; grid-template-columns: repeat(6, 1fr); gap: 0.4rem }

.scale label, .skip {
  position: relative;
  display: flex;
  flex-direction: column;
  align-items: center;
  justify-content: center;
  gap: 0;
  padding: 0.55rem 0;
  border: 1px solid var(--input);
  border-radius: var(--radius);
  font-size: 0.85rem;
  color: var(--muted-foreground);
}

.scale b { font: 600 1.35rem/1.2 var(--font-heading); color: var(--foreground) }
.scale label:hover, .skip:hover { background: var(--muted) }
.scale label:has(:focus-visible) { outline: 2px solid var(--ring); outline-offset: 2px }
.scale label:has(:checked) { border-color: var(--primary); background: var(--primary) }
.scale label:has(:checked), .scale label:has(:checked) b { color: var(--primary-foreground) }
.skip { border-style: dashed }
.skip[aria-pressed=true] { background: var(--muted); color: inherit }

/* The radio button covers its tile, so it still takes the clicks and the focus. */
.scale input { position: absolute; inset: 0; width: 100%; height: 100%; margin: 0; opacity: 0; cursor: pointer }
textarea { min-height: 2.6rem }

@media (max-width: 36rem) {
  .scale { grid-template-columns: repeat(5, 1fr) }
  .skip { grid-column: 1 / -1; padding: 0.4rem }
}
