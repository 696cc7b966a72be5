select { width: auto }

.gap-chip {
  display: grid;
  justify-items: center;
  padding: 0.35rem 0.2rem;
  border-radius: calc(var(--radius) - 2px);
  color: var(--foreground);
  font-variant-numeric: tabular-nums;
  line-height: 1.25;
  print-color-adjust: exact;
}

b { font-size: 1.1rem }
small { color: inherit; font-size: 0.75rem; text-align: center; white-space: normal }
.chance { font-size: 0.72rem; line-height: 1.15; text-align: center; white-space: normal }
.level { background: var(--muted) }
.better { background: color-mix(in oklab, var(--better) 28%, var(--card)) }
.amber { background: color-mix(in oklab, var(--amber) 40%, var(--card)) }
.worse { background: color-mix(in oklab, var(--worse) 30%, var(--card)) }
.far-worse { background: #b23c22; color: white }
.faint { color: var(--muted-foreground); outline: 1px dashed var(--border); outline-offset: -1px }
.faint b { font-weight: 400 }
