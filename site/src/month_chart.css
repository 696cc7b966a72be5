/* On a phone the months wrap, so that each has room to say "6 guests" on one line. */
.months {
  display: grid;
  grid-template-columns: repeat(auto-fit, minmax(5.2em, 1fr));
  row-gap: 1rem;
  margin: 0;
  padding: 0;
  list-style: none;
  font-size: 0.8rem;
  text-align: center;
}

.months li { display: grid; align-content: start; min-width: 0; margin: 0 }
small, .name { font-size: inherit; color: var(--muted-foreground) }

.plot {
  position: relative;
  height: 10rem;
  margin-bottom: 0.4rem;
  background: linear-gradient(var(--input) 0 0) center / 100% 1px no-repeat;
  print-color-adjust: exact;
}

.bar { position: absolute; inset: auto 18% 50%; max-width: 4rem; margin-inline: auto; min-height: 2px; border-radius: 4px 4px 0 0; background: var(--input) }
.bar.down { inset: 50% 18% auto; border-radius: 0 0 4px 4px }
.better { background: var(--better) }
.amber { background: var(--amber) }
.worse, .far-worse { background: var(--worse) }
.faint { background: var(--border) }

@media (max-width: 36rem) { .months { font-size: 0.68rem } }
