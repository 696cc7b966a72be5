.arrival { display: flex; flex-wrap: wrap; align-items: center; gap: 0.1rem 0.5rem; white-space: nowrap }
