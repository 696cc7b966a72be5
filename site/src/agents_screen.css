.agents label { flex: none; width: auto; margin-inline-end: 1rem }
