.legend {
  display: grid;
  grid-template-columns: repeat(auto-fit, minmax(min(21rem, 100%), 1fr));
  gap: 0.5rem 1rem;
  margin: 0;
  padding: 1rem;
  border-top: 1px solid var(--rule);
  font-size: 0.85rem;
}

li { display: flex; align-items: center; gap: 0.5rem; margin: 0; }
.swatch { flex: none; width: 1.5rem; height: 1.1rem; border: 2px solid var(--owed); border-radius: 0.25rem; background: var(--owed-tint); }
.dark-blue { background: var(--owed); }
