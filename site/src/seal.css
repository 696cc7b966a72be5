.sealed-notices { position: fixed; inset: auto 1rem 1rem; z-index: 10; width: fit-content; margin-inline: auto }
