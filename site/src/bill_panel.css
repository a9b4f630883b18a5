.bill-panel { gap: 0.6rem; border: 2px solid var(--ink); outline: none; }
header { display: flex; align-items: start; gap: 0.25rem; margin-right: -0.5rem; }
header div { flex: 1; min-width: 0; }

/* The least height keeps the buttons under the pointer as the sentence changes. */
p { min-height: 3lh; }
.caution, .penalty { color: var(--caution); font-weight: 700; }

.stepper { display: grid; grid-template-columns: 2.9rem minmax(0, 1fr) 2.9rem; gap: 0.4rem; }
.stepper button { height: 3.2rem; padding: 0; touch-action: manipulation; }
.jump { flex-direction: column; gap: 0; line-height: 1.2; }
.jump span { font-size: 0.82rem; }
.jump b { font-size: 1.1rem; }

.remark {
  display: flex;
  align-items: center;
  justify-content: center;
  gap: 0.4rem;
  height: 3.2rem;
  border-radius: var(--radius);
  background: var(--paper);
  font-weight: 700;
}

.arrived { background: var(--safe-wash); color: var(--safe); }

/* The shadow is a margin of paper, which the panels below slip under. */
@media (width >= 70rem) {
  .bill-panel { position: sticky; top: calc(var(--warning-height) + 0.5rem); z-index: 1; box-shadow: 0 0 0 0.7rem var(--paper); }
}

/* With no room beside the chart, the panel stays at the bottom of the screen, under the thumb. */
@media (width < 70rem) {
  .bill-panel {
    position: sticky;
    bottom: 0;
    z-index: 1;
    order: 1;
    gap: 0.35rem;
    padding: 0.6rem 0.75rem;
    border-radius: var(--radius-large) var(--radius-large) 0 0;
    box-shadow: 0 0 1.5rem rgb(0 0 0 / 0.25);
  }

  p { min-height: 0; font-size: 0.94rem; line-height: 1.3; }
  .stepper { order: 1; }
}
