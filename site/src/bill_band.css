.picked { box-shadow: inset 5px 0 var(--ink); }

.marker {
  --mark-size: 1.85rem;

  position: absolute;
  top: 0;
  display: flex;
  align-items: center;
  justify-content: center;
  width: 2.1rem;
  height: 100%;
  padding: 0;
  border-radius: var(--radius);
  outline-offset: -2px;
  translate: -50%;
}

.chosen :global(.mark) { box-shadow: 0 0 0 2px white, 0 0 0 4.5px var(--ink); }

/* A finger that moves up or down still scrolls the page. */
.slider { width: 3.5rem; cursor: grab; touch-action: pan-y; user-select: none; }
.slider:active { cursor: grabbing; }
.slider.chosen { gap: 0.15rem; }
.slider > :global(svg) { flex: none; width: 0.85rem; height: 0.85rem; stroke-width: 3.5; }

.rail { position: absolute; inset: calc(50% - 0.8rem) 0; border-radius: 0.8rem; overflow: clip; cursor: pointer; }
.safe, .squeezes, .unsafe { height: 100%; }
.safe { background: var(--rail-safe); }
.squeezes { background: var(--rail-squeezes); }
.unsafe { background: var(--rail-unsafe); }

.due {
  position: absolute;
  top: 50%;
  padding: 0 0.25rem;
  border: 1.5px dashed var(--ink);
  border-radius: 0.4rem;
  background: white;
  font-size: 0.72rem;
  font-weight: 700;
  translate: -50% -50%;
  pointer-events: none;
}

@media (width < 50rem) {
  .marker { --mark-size: 1.7rem; }
}

@media (forced-colors: active) {
  .marker { border: 0; }
  .chosen :global(.mark) { box-shadow: 0 0 0 2px Canvas, 0 0 0 4.5px CanvasText; }
  .slider.chosen > :global(svg) { background: Canvas; }
}
