@import "stet/look";

@palette { color: #1f5c3a; gray: warm }

/* The page is read outdoors, so it's always dark ink on light paper, and even quiet text is dark. */
:root {
  --font-size: 17px;
  --font-heading: Charter, "Iowan Old Style", Georgia, "Liberation Serif", serif;
  --radius: 0.6rem;
  --radius-large: 1rem;

  --paper: #f6f4ec;
  --ink: #17201a;
  --quiet-ink: #434c45;
  --muted-foreground: var(--quiet-ink);
  --rule: #d9d6c8;

  --safe: #1f5c3a;
  --safe-tint: #a9d3b0;
  --safe-wash: #dfeedd;
  --clash: #b3300c;
  --clash-wash: #fce3d6;
  --caution: #6d4a00;
  --caution-wash: #fdf0cd;
  --owed: #24527d;
  --owed-tint: #b9d2e8;

  /* Solid, striped and a thin line, so that they can be told apart without their colours. */
  --rail-safe: #6dba82;
  --rail-squeezes: repeating-linear-gradient(120deg, #dfa528 0 4px, var(--caution-wash) 4px 9px);
  --rail-unsafe: linear-gradient(var(--clash) 0 0) center / 100% 3px no-repeat;

  --run-out: var(--clash-wash);
}

/* A high-contrast theme drops backgrounds, unless an element has `forced-color-adjust: none`. The
   chart's shapes do, and take the theme's own colours from here. */
@media (forced-colors: active) {
  :root {
    --paper: Canvas;
    --ink: CanvasText;
    --quiet-ink: CanvasText;
    --safe: CanvasText;
    --safe-tint: Highlight;
    --clash: CanvasText;
    --owed: color-mix(in srgb, CanvasText 65%, Canvas);
    --owed-tint: Canvas;

    --rail-safe: Highlight;
    --rail-squeezes: repeating-linear-gradient(120deg, CanvasText 0 4px, Canvas 4px 9px);
    --rail-unsafe: linear-gradient(CanvasText 0 0) center / 100% 3px no-repeat Canvas;
    --run-out: radial-gradient(CanvasText 1px, transparent 1.3px) 0 0 / 7px 7px;
  }
}

body { background: var(--paper); color: var(--ink); font-variant-numeric: tabular-nums; }
h1, h2, h3 { font-family: var(--font-heading); font-weight: 700; }
small { color: var(--quiet-ink); }

/* Large enough for a thumb in a glove. */
:is(button, .button):not(.plain, .link, table *, .toast *), input:not([type="checkbox"]), select {
  min-height: 2.75rem;
}

button.icon:not(table *) { flex: none; width: 2.75rem; }
button svg, .button svg { width: 1.2rem; height: 1.2rem; }

.page { max-width: 88rem; min-height: 100dvh; margin: 0 auto; padding: 0 1.5rem 2rem; background: none; }

/* Whatever else sticks to the top of the screen does so below the warning of unsaved books. */
.page { --warning-height: 0rem; }
.page:has(.unsaved) { --warning-height: 3.25rem; }

.masthead { display: flex; flex-wrap: wrap; align-items: center; gap: 0.25rem 1.5rem; padding: 0.75rem 0; }
.masthead h1 { margin: 0; font-size: 1.4rem; color: var(--safe); }
.title { line-height: 1.2; }
.title small { font-size: 0.8rem; }
.masthead [role="tablist"] { flex: 1 0 auto; margin: 0; border: 0; box-shadow: none; }
.masthead [role="tab"] { color: var(--ink); font-size: 1rem; }
.undo-buttons { display: flex; margin-left: auto; }
[role="tabpanel"] { margin: 0; padding: 0; }

.panel {
  display: grid;
  grid-template-columns: minmax(0, 1fr);
  gap: 0.75rem;
  padding: 0.9rem 1rem;
  border: 1px solid var(--rule);
  border-radius: var(--radius-large);
  background: white;
  overflow-wrap: break-word;
}

.panel :is(h2, h3) { margin: 0; font-size: 1.2rem; line-height: 1.25; }
.panel p { margin: 0; }

@media (width < 44rem) {
  .page { padding: 0 0.5rem 1rem; }
  .page:has(.unsaved) { --warning-height: 4.5rem; }
  .masthead { gap: 0 0.5rem; padding: 0.25rem 0.25rem 0.5rem; }
  .masthead h1 { font-size: 1.2rem; }
  .masthead .cash { order: 1; width: 100%; margin-top: 0.35rem; }
  .masthead [role="tablist"] { order: 2; justify-content: space-around; width: 100%; }
}

/* What's chosen is drawn on the theme's highlight, where the usual ink can't be read. */
@media (forced-colors: active) {
  .masthead [role="tab"][aria-selected="true"], [aria-pressed="true"] small { color: HighlightText; }
}
