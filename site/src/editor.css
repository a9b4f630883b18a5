h2 { font-size: 1.4rem; overflow-wrap: anywhere; }
.pair { display: grid; grid-template-columns: repeat(auto-fit, minmax(9rem, 1fr)); gap: 0.75rem; }
.delete { margin-right: auto; padding-inline: 0.5rem; color: var(--clash); }
.add { color: var(--safe); font-weight: 700; }
