.mark {
  display: inline-grid;
  flex: none;
  place-items: center;
  width: var(--mark-size, 1.5rem);
  height: var(--mark-size, 1.5rem);
  border-radius: 50%;
  color: white;
  transition: background-color 0.15s;
}

.mark :global(svg) { width: 62%; height: 62%; stroke-width: 3; }

.mark[data-status="safe"] { background: var(--safe); }
.mark[data-status="risky"] { background: #f5c144; color: var(--ink); }
.mark[data-status="waiting"] { border: 2px solid var(--quiet-ink); background: white; color: var(--ink); }
.mark[data-status="clash"] { border-radius: 22%; background: var(--clash); }
.mark[data-status="clash"] :global(svg) { fill: currentColor; stroke-width: 0; }
.mark[data-status="short"] { border-radius: 22%; background: #5e1004; }

.status-label { display: inline-flex; align-items: center; gap: 0.4rem; white-space: nowrap; vertical-align: middle; }

/* With two colours to draw in, only the marks that need her attention are filled. */
@media (forced-colors: active) {
  .mark[data-status] { border: 2px solid CanvasText; background: Canvas; color: CanvasText; forced-color-adjust: none; }
  .mark:is([data-status="clash"], [data-status="short"]) { background: CanvasText; color: Canvas; }
}
