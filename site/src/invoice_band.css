/* A band that has a deadline is taller, so that the flag flies clear of the bar. */
.invoice-band:has(.deadline) { --track-height: 3.9rem; }

/* "£2,700 left of £4,200" is too long to share a line with the job. */
.part-paid :global(.caption) { grid-template-columns: minmax(0, 1fr); }

.bar { bottom: 0.75rem; height: 1.7rem; border-radius: 0.35rem; }
.slowest { border: 2px solid var(--owed); background: var(--owed-tint); }
.usual { background: var(--owed); }
.uncounted { border: 2px dashed var(--owed); border-right: 0; border-radius: 0.35rem 0 0 0.35rem; }
.uncounted-note { position: absolute; right: 0.25rem; bottom: 0.75rem; font-size: 0.82rem; line-height: 1.7rem; }

.deadline { position: absolute; inset-block: 0.15rem; width: 3px; background: var(--clash); outline: 2px solid white; }

.deadline span {
  position: absolute;
  top: 0;
  left: 0;
  padding: 0 0.4rem;
  border-radius: 0 0.3rem 0.3rem 0;
  background: var(--clash);
  color: white;
  font-size: 0.76rem;
  font-weight: 700;
  line-height: 1.15rem;
  white-space: nowrap;
}

.deadline.flipped span { right: 0; left: auto; border-radius: 0.3rem 0 0 0.3rem; }

@media (forced-colors: active) {
  .deadline { outline-color: Canvas; forced-color-adjust: none; }
  .deadline span { color: Canvas; }
}
