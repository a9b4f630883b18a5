.cash {
  display: flex;
  align-items: center;
  justify-content: space-between;
  gap: 1rem;
  width: auto;
  min-height: 2.75rem;
  padding: 0 0.9rem;
  border: 1px solid var(--rule);
  border-radius: var(--radius);
  background: white;
}

@media (width < 44rem) {
  .cash { gap: 0.5rem; font-size: 0.9rem; }
}
