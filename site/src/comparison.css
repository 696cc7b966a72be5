.cards { display: grid; grid-template-columns: repeat(2, minmax(0, 1fr)); gap: 1rem }
article { display: grid; align-content: start; gap: 1rem }
article > * { margin: 0 }
header { display: flex; align-items: center; gap: 0.7rem }
header h2 { flex: 1 }

dl { display: grid; grid-template-columns: repeat(2, minmax(0, 1fr)); gap: 1rem; margin: 0 }
dl > div { display: block }
dt { display: flex; align-items: center; gap: 0.35rem; font-size: 0.8rem; color: var(--muted-foreground) }
dt::before { content: ""; box-sizing: border-box; width: 10px; height: 10px; border-radius: 50% }
.before dt::before { width: 12px; height: 12px; border: 2.5px solid var(--hope) }
.after dt::before { background: var(--foreground) }
dd { margin: 0 }
.rating { font-weight: 600 }
.note { margin-top: 0.2rem; font: italic 1rem/1.35 var(--font-heading); white-space: pre-line; overflow-wrap: anywhere }

@media (max-width: 46rem) { .cards { grid-template-columns: minmax(0, 1fr) } }
