.spare-band { --track-height: 5.5rem; }
.steps { position: absolute; inset: 0.5rem 0; }
.above { background: var(--safe-tint); box-shadow: inset 0 2px var(--safe); }
.below { background: var(--clash); }
.zero { position: absolute; width: 100%; border-top: 1px solid var(--ink); }

.figures { margin: 0; padding: 0 1rem; border: 0; border-top: 1px solid var(--rule); border-radius: 0; }
summary { padding: 0.6rem 0; }
ul { columns: 9.5rem; margin: 0 0 0.75rem; padding: 0; list-style: none; font-size: 0.94rem; }
ul li { margin: 0; }
