h1 { display: flex; flex-wrap: wrap; align-items: center; gap: 0.7rem }
h1 :global(.verdict) { align-self: center; font-family: var(--font-sans); letter-spacing: 0 }

.sellers { display: grid; gap: 0.15rem; padding: 0.8rem }
.sellers > :global(*) { margin: 0 }
.sellers > p { padding: 0 0.6rem 0.3rem; font-size: 0.85rem }

.seller {
  display: grid;
  grid-template: "who line chip" / 16rem 1fr 6.5rem;
  align-items: center;
  gap: 0.2rem 1rem;
  padding: 0.45rem 0.6rem;
  border-radius: var(--radius);
  text-align: start;
}

button.seller:hover { background: var(--muted) }
.seller[aria-pressed=true] { outline: 2px solid var(--primary); outline-offset: -2px }
.who { grid-area: who; overflow-wrap: anywhere }
.line { grid-area: line }

.remarks { display: grid; grid-template-columns: repeat(auto-fill, minmax(min(26rem, 100%), 1fr)); gap: 1rem }
article { display: grid; align-content: start; gap: 0.7rem }
article > :global(*) { margin: 0 }
article > header { display: flex; align-items: start; justify-content: space-between; gap: 1rem }

@media (max-width: 46rem) {
  .seller { grid-template: "who chip" "line line" / 1fr 4.2rem; column-gap: 0.4rem }
}
