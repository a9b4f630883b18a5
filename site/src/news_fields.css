.news { display: grid; gap: 0.75rem; padding-block: 0.5rem; border-block: 1px solid var(--rule); }
.pair { display: grid; grid-template-columns: repeat(auto-fit, minmax(9rem, 1fr)); gap: 0.75rem; }
.promise { display: grid; grid-template-columns: minmax(0, 1fr) auto; align-items: end; gap: 0.75rem; }
.tick { align-content: center; min-height: 2.75rem; }
.payments ul { margin: 0; padding: 0; list-style: none; }
.payments li { margin: 0; }
