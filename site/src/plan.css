.plan, .overview { display: flex; flex-direction: column; gap: 0.75rem; }
.advice { display: contents; }

@media (width >= 70rem) {
  .plan { display: grid; grid-template-columns: minmax(0, 1fr) 20rem; gap: 1rem; }
  .advice { display: flex; flex-direction: column; gap: 0.75rem; }
}
