.gap-line, .axis { position: relative; height: 1.6rem; margin-inline: var(--inset, 1.4rem) }
.gap-line > *, .axis > * { position: absolute; top: 50%; translate: -50% -50% }
.axis { height: 1.1rem; font-size: 0.75rem; color: var(--muted-foreground) }

/* The line, and a tick at each rating. */
.gap-line {
  border-right: 1px solid var(--border);
  background:
    linear-gradient(var(--border) 0 0) center / 100% 2px no-repeat,
    linear-gradient(90deg, var(--border) 1px, transparent 0) left / 25% 100%;
}

.span { height: 6px; translate: 0 -50%; background: var(--better) }
.span.short-of { background: var(--input) }
.span.short-of.amber { background: var(--amber) }
.span.short-of:is(.worse, .far-worse) { background: var(--worse) }
.expected, .found { box-sizing: border-box; border-radius: 50% }
.expected { width: 20px; height: 20px; border: 3px solid var(--hope); background: var(--card) }
.found { width: 12px; height: 12px; background: var(--foreground) }
.gap-line, .legend { print-color-adjust: exact }

.legend { display: flex; gap: 1rem; margin: 0; font-size: 0.85rem; color: var(--muted-foreground) }
.legend span { display: flex; align-items: center; gap: 0.4rem }
.legend .expected { width: 16px; height: 16px }
