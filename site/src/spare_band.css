.spare-band { --track-height: 5.5rem; }
.steps { position: absolute; inset: 0.5rem 0; }
.above { background: var(--safe-tint); box-shadow: inset 0 2px var(--safe); }
.below { background: var(--clash); }
.zero { position: absolute; width: 100%; border-top: 1px solid var(--ink); }
