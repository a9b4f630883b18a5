.plan, .overview { display: flex; flex-direction: column; gap: 0.75rem; }
.advice { display: contents; }

@media (width >= 70rem) {
  .plan { display: grid; grid-template-columns: minmax(0, 1fr) 20rem; align-items: start; gap: 1rem; }

  .advice {
    position: sticky;
    top: 0.5rem;
    display: grid;
    gap: 0.75rem;
    max-height: calc(100dvh - 1rem);
    overflow-y: auto;
    scrollbar-width: thin;
  }
}
