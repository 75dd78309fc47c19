.timeline {
  display: grid;
  grid-template-columns: 8.25rem minmax(0, 1fr);
  padding: 0.25rem 0.5rem;
  border-radius: var(--radius);
  background: var(--slate);
  color: var(--chalk);
  --matched: #8fe0a0;
  --unmatched: #ff9d85;
}

.transport { display: flex; align-items: center; }
.transport button { display: grid; place-items: center; width: 2rem; height: 2rem; border-radius: 50%; }
.transport button:hover { background: #ffffff22; }
[role="timer"] { margin-left: 0.3rem; font-size: 1.15rem; font-weight: 700; font-variant-numeric: tabular-nums; }

/* The margin puts the middle of the thumb over the chart's playhead. */
input { width: auto; margin: 0 4px; align-self: center; accent-color: var(--chalk); color-scheme: dark; }

.lanes { grid-area: 2 / 1; margin: 0; padding-inline: 0; list-style: none; font-size: 0.85rem; font-weight: 600; }

.lanes li {
  display: flex;
  align-items: center;
  justify-content: space-between;
  margin: 0;
  padding-inline: 0.5rem;
  border-top: 1px solid #ffffff22;
}

/* The canvas is as tall as the names beside it, and its own pixels have no say in that. */
canvas { grid-area: 2 / 2; width: 100%; height: 0; min-height: 100%; cursor: col-resize; touch-action: pan-y; }

@media (max-width: 640px) {
  canvas { grid-column: 1 / 3; }
  .lanes { z-index: 1; pointer-events: none; font-size: 0.75rem; line-height: 16px; }

  /* Each name gets a row of its own, and the canvas grows to match. */
  .lanes li { box-sizing: content-box; align-items: start; justify-content: start; padding: 1px 0 15px; border: 0; }
  .name { padding-right: 0.2rem; background: var(--slate); }
}
