/* The least height keeps the chart still while a slide changes the sentence. */
.headline {
  display: flex;
  align-items: center;
  gap: 1.1rem;
  min-height: 6.5rem;
  padding: 1rem 1.5rem;
  border-radius: var(--radius-large);
  background: var(--safe-wash);
  transition: background-color 0.2s;
}

.headline.trouble { background: var(--clash-wash); }
.headline :global(svg) { flex: none; width: 2.5rem; height: 2.5rem; color: var(--safe); }
.headline.trouble :global(svg) { color: var(--clash); }

h2 { margin: 0; font-size: 1.55rem; line-height: 1.2; }
p { margin: 0.25rem 0 0; }

@media (width < 44rem) {
  .headline { min-height: 9.5rem; padding: 0.75rem 1rem; }
  .headline :global(svg) { display: none; }
  h2 { font-size: 1.35rem; }
  p { font-size: 0.94rem; }
}
