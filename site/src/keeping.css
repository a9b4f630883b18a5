.keeping { display: flex; flex-wrap: wrap; align-items: center; gap: 0.5rem; margin-top: 1.5rem; }
.keeping small { flex: 100 1 20rem; }
.keeping button, .open-copy { flex: 1 0 9.5rem; border: 1px solid var(--rule); }
.link { font: inherit; text-decoration: underline; }
.alert { margin: 0 0 0.75rem; }
