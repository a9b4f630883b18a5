.headline {
  display: flex;
  align-items: safe center;
  gap: 1.1rem;
  min-height: 6.5rem;
  padding: 1rem 1.5rem;
  border-radius: var(--radius-large);
  background: var(--safe-wash);
  overflow-wrap: anywhere;
  transition: background-color 0.2s;
}

.headline.held { height: var(--held-height); overflow: clip; }
.headline.trouble { background: var(--clash-wash); }
.headline :global(svg) { flex: none; width: 2.5rem; height: 2.5rem; color: var(--safe); }
.headline.trouble :global(svg) { color: var(--clash); }

h2 { margin: 0; font-size: 1.55rem; line-height: 1.2; }
p { margin: 0.25rem 0 0; }

.link { color: var(--clash); font: inherit; font-weight: 700; text-decoration: underline; }

/* From this width, the calls are in sight already. */
@media (width >= 70rem) {
  .link { display: none; }
}

@media (width < 44rem) {
  .headline { min-height: 8rem; padding: 0.75rem 1rem; }
  .headline :global(svg) { display: none; }
  h2 { font-size: 1.35rem; }
  p { font-size: 0.94rem; }
}
