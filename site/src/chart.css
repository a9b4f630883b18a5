.chart {
  --label-width: 15.5rem;
  --track-inset: 1.1rem;

  border: 1px solid var(--rule);
  border-radius: var(--radius-large);
  background: white;
  overflow: clip;
  isolation: isolate;
}

.axis {
  position: sticky;
  top: var(--warning-height);
  z-index: 2;
  height: 2.3rem;
  padding-left: 1rem;
  background: var(--ink);
  color: white;
  font-size: 0.85rem;
  line-height: 2.3rem;
}

.scale, .backdrop {
  position: absolute;
  inset: 0 var(--track-inset) 0 calc(var(--label-width) + var(--track-inset));
}

.tick { position: absolute; height: 100%; padding-left: 0.3rem; border-left: 1px solid #7d877f; white-space: nowrap; }

.plot { position: relative; display: flex; flex-direction: column; }
.backdrop { z-index: -1; }
.monday { position: absolute; height: 100%; border-left: 1px solid #e9e7dc; }
.short-days { height: 100%; background: var(--run-out); }

ul { margin: 0; padding: 0; list-style: none; }
.nothing { padding: 1rem; border-top: 1px solid var(--rule); }

header {
  display: flex;
  align-items: center;
  justify-content: space-between;
  min-height: 2.2rem;
  padding-left: 1rem;
  border-top: 1px solid var(--rule);
  background: rgb(120 110 60 / 0.09);
}

h3 { margin: 0; font-size: 1.1rem; }

@media (width < 50rem) {
  .chart { --label-width: 0rem; }
  .first-on-phone { order: -1; }
  .tick { padding: 0.2rem 0 0 0.2rem; font-size: 0.75rem; line-height: 1.2; }
  .tick b { display: block; font-size: 0.85rem; }
  header { padding-left: 0.75rem; }
}

@media (forced-colors: active) {
  .axis { border-bottom: 1px solid; background: Canvas; }
}
