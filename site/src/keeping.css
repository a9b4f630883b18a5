.keeping { display: flex; flex-wrap: wrap; align-items: center; gap: 0.5rem; margin-top: 1.5rem; }
.keeping small { flex: 100 1 20rem; }
.keeping button, .open-copy { flex: 1 0 9.5rem; border: 1px solid var(--rule); }
.link { font: inherit; text-decoration: underline; }
.alert { margin: 0 0 0.75rem; }

/* She may be far down the page when a save is refused. */
.unsaved {
  position: sticky;
  top: 0;
  z-index: 3;
  align-items: center;
  max-width: none;
  min-height: var(--warning-height);
  padding-block: 0.25rem;
  background: var(--clash);
  color: white;
  font-weight: 700;
  line-height: 1.25;
}

@media (forced-colors: active) {
  .unsaved { border-width: 3px; padding-block: 0; background: Canvas; }
}
