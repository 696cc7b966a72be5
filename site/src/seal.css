.sealed-notices { position: fixed; inset: auto 1rem 1rem; z-index: 10; width: fit-content; margin-inline: auto }

/* Covered fields keep their room, so that the page doesn't lose its place when a tab is left. */
.sealable { display: grid }
.sealable > * { grid-area: 1 / 1; min-width: 0 }
.sealable > [hidden] { display: flex !important; visibility: hidden }
.sealable > .cover { position: sticky; top: 5rem; align-self: start }

/* A check that's quick isn't mentioned. */
.checking { animation: checking 0s 0.5s backwards }
@keyframes checking { from { opacity: 0 } to { opacity: 0 } }
