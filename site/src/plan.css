.plan, .overview { display: flex; flex-direction: column; gap: 0.75rem; }
.advice { display: contents; }

/* Tab scrolls a control clear of the axis and the chosen bill's panel, which stay on the screen. */
.plan :global(:is(.chart, #calls) :is(a, button, summary, [tabindex])) { scroll-margin-block: calc(var(--warning-height) + 6rem) min(20rem, 55vh); }

@media (width >= 70rem) {
  .plan { display: grid; grid-template-columns: minmax(0, 1fr) 20rem; gap: 1rem; }
  .advice { display: flex; flex-direction: column; gap: 0.75rem; }
  .plan :global(#calls :is(a, button, [tabindex])) { scroll-margin-block: min(22rem, 70vh) 1rem; }
}
