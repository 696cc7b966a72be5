.figures { display: grid; grid-template-columns: repeat(auto-fit, minmax(min(28rem, 100%), 1fr)); gap: 1.5rem 2.5rem }
.on-sheet { grid-template-columns: minmax(0, 1fr); gap: 1rem }
table { display: table; width: 100%; margin: 0; table-layout: fixed; font-variant-numeric: tabular-nums }
th, td { height: auto; padding: 0.3rem 0.1rem; text-align: center; white-space: normal }
th:first-child { width: 30%; text-align: start; overflow-wrap: anywhere }
h2 { margin: 0; font-size: 1.2rem; color: var(--foreground) }
td :global(.chance) { display: inline-block }
.sentence { margin: 0.4rem 0 0 }
.worse, .far-worse { color: var(--worse) }
.amber { color: var(--amber-text) }
.better { color: var(--better) }
.faint b { font-weight: 400 }
