.band {
  display: grid;
  grid-template-columns: var(--label-width) minmax(0, 1fr);
  border-top: 1px solid var(--rule);
}

.band-label { display: grid; align-items: center; min-width: 0; }
.band-label > :global(button) { height: 100%; min-width: 0; padding: 0; border-radius: 0; outline-offset: -3px; }

.track { position: relative; min-height: var(--track-height, 3.2rem); margin: 0 var(--track-inset); }
.stretch { position: absolute; forced-color-adjust: none; }

.caption {
  display: grid;
  grid-template-columns: minmax(0, 1fr) auto;
  align-items: baseline;
  gap: 0 0.5rem;
  width: 100%;
  padding: 0.3rem 0.25rem 0.3rem 1rem;
  line-height: 1.3;
  text-align: left;
  overflow-wrap: anywhere;
}

.caption small { grid-column: 1 / -1; font-size: 0.82rem; }

@media (width < 50rem) {
  .band { display: block; }
  .track { min-height: var(--track-height, 2.75rem); }
  .caption { display: flex; flex-wrap: wrap; gap: 0 0.4rem; padding: 0.45rem 0.6rem 0 0.75rem; font-size: 0.94rem; }
  .caption small { margin-left: auto; font-size: 0.8rem; }
}
