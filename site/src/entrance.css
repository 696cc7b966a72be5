.entrance { display: grid; grid-template-columns: 1.15fr 1fr; min-height: 100dvh }

aside {
  display: flex;
  flex-direction: column;
  justify-content: space-between;
  color: #f4efdf;
  background: linear-gradient(#10382b, #2c5f45 60%, #8a8a4a);
}

.words { display: grid; gap: 1rem; max-width: 38rem; padding: 14vh 3.5rem 1rem; font-size: 1.15rem }
.words p { margin: 0 }
.name { font: 600 3rem/1.1 var(--font-heading) }
.name em { color: #f0b556; font-weight: 400 }
svg { width: 100%; height: auto }
main { align-self: center; width: min(100%, 26rem); margin-inline: auto; padding: 2rem 1.5rem }

@media (max-width: 50rem) {
  .entrance { grid-template: auto 1fr / 1fr }
  .words { padding: 1.75rem 1.5rem 0; font-size: 1rem }
  .words p { margin: 0 }
.name { font-size: 1.9rem }
  main { align-self: start }
}
