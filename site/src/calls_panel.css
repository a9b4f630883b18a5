.call { display: grid; gap: 0.15rem; padding-top: 0.7rem; border-top: 1px solid var(--rule); line-height: 1.35; overflow-wrap: anywhere; }
.call a { margin-top: 0.4rem; border: 1.5px solid var(--clash); background: white; color: var(--clash); font-weight: 700; }
.record { margin-top: 0.25rem; }
.promised { padding-top: 0.5rem; }
