dl { display: grid; grid-template-columns: 1fr; gap: 0.2rem; margin: 0; }
dl div { display: flex; justify-content: space-between; gap: 1rem; }
dl div:last-child { padding-top: 0.3rem; border-top: 2px solid var(--ink); font-weight: 700; }
dt, dd { margin: 0; color: inherit; font: inherit; }
dd { white-space: nowrap; }
