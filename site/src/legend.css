.legend {
  display: grid;
  grid-template-columns: repeat(auto-fit, minmax(min(21rem, 100%), 1fr));
  gap: 0.5rem 1rem;
  margin: 0;
  padding: 1rem;
  border-top: 1px solid var(--rule);
  font-size: 0.85rem;
}

li { display: flex; align-items: center; gap: 0.5rem; margin: 0; }
.swatch { flex: none; width: 1.5rem; height: 1.1rem; border-radius: 0.25rem; forced-color-adjust: none; }
.usual { background: var(--owed); }
.slowest { border: 2px solid var(--owed); background: var(--owed-tint); }
.safe { background: var(--rail-safe); }
.squeezes { background: var(--rail-squeezes); }
.unsafe { background: var(--rail-unsafe); }
.run-out { background: var(--run-out); }
