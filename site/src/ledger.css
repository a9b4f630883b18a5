.ledger { --row-background: white; --background: white; }
header { display: flex; flex-wrap: wrap; align-items: center; justify-content: space-between; }
.row-buttons { display: flex; justify-content: end; gap: 0.25rem; padding: 0.3rem 0; }
.row-buttons :global(button) { min-width: 2.6rem; min-height: 2.6rem; }
