.agents label { flex: none; width: auto }
