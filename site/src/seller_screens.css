h1 { overflow-wrap: anywhere }
.trips { display: grid; grid-template-columns: repeat(auto-fill, minmax(min(26rem, 100%), 1fr)); gap: 1rem }
article { display: grid; align-content: start; gap: 0.5rem }
h3 { margin: 0.3rem 0 0; font-size: 1rem }

.agent-sheet { display: grid; gap: 1rem; max-width: 48rem; margin-inline: auto; padding: 1rem; page: sheet }
.agent-sheet > * { margin: 0 }
@page sheet { size: A4; margin: 15mm }

@media print {
  .agent-sheet { padding: 0; font-size: 10pt }
  .controls { display: none }
}
