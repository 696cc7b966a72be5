.subject-cards { display: grid; grid-template-columns: repeat(4, minmax(0, 1fr)); gap: 1rem }
article { position: relative; display: flex; flex-direction: column; gap: 0.8rem; padding: 1.1rem }
article > :global(*) { margin: 0 }
article > div { display: grid; gap: 0.5rem; --inset: 0.6rem }
article > header { display: flex; flex-wrap: nowrap; align-items: center; gap: 0.6rem }
article h2 { flex: 1; font-size: 1.2rem; white-space: nowrap }
.gap { font: 600 1.7rem/1 var(--font-heading) }
.worse, .far-worse { color: var(--worse) }
.amber { color: var(--amber-text) }
.better { color: var(--better) }
.faint { color: var(--muted-foreground) }
article > .guests { display: flex; align-items: baseline; justify-content: end; gap: 0.5rem; margin-block: -1rem -0.3rem; font-size: 0.8rem }
.verdicts { display: flex; flex-wrap: wrap; gap: 0.4rem }
.finding, .watched { font-size: 0.93rem; overflow-wrap: anywhere }

/* The link covers its card. */
article > a { margin-top: auto; font-size: 0.9rem }
article > a::after { content: ""; position: absolute; inset: 0 }
article:hover { border-color: var(--primary) }

@media (max-width: 70rem) { .subject-cards { grid-template-columns: repeat(2, minmax(0, 1fr)) } }
@media (max-width: 36rem) { .subject-cards { grid-template-columns: minmax(0, 1fr) } }
