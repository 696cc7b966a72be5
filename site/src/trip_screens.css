.steps { display: grid; grid-template-columns: repeat(3, 1fr); gap: 0.4rem; padding: 0; list-style: none }

.steps li {
  margin: 0;
  padding-top: 0.4rem;
  border-top: 4px solid var(--border);
  font-size: 0.85rem;
  color: var(--muted-foreground);
}

.steps .done, .steps [aria-current] { border-color: var(--primary) }
.steps [aria-current] { color: var(--primary-text); font-weight: 600 }

h1, hgroup p, .guest { overflow-wrap: anywhere }
