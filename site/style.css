@import "stet/look";

@palette { color: #a8431f; gray: warm }

:root {
  --radius: 10px;
  --font-size: 15px;
  --font-sans: "Avenir Next", "Segoe UI", Helvetica, Arial, sans-serif;
  --font-heading: Rockwell, "Roboto Slab", Georgia, "DejaVu Serif", serif;
  --paper: #f3e9d2;
  --pine: #24493c;

  /* These match the canvases' colors in src/pen.stet. */
  --slate: #22333b;
  --chalk: #f4efe2;
  --yellow-chalk: #ffd95e;
  --water-blue: #5cc8ec;
}

html, body, main { background: var(--paper); }

/* The width follows the window's height, so that the model and its timeline are seen together. */
main {
  display: grid;
  grid-template-columns: minmax(0, 1fr) 21rem;
  gap: 0.5rem 1rem;
  align-items: start;
  max-width: max(68rem, 200dvh - 21rem);
  margin-inline: auto;
  padding: 0.5rem 1rem 1rem;
}

main > header { grid-column: 1 / -1; display: flex; flex-wrap: wrap; align-items: center; gap: 0.25rem 0.75rem; }
h1 { margin: 0; color: var(--pine); font-size: 1.55rem; }
main > header button { background: #fffbf1; box-shadow: inset 0 0 0 1px #dccdab; }
main > header button:hover { background: white; }
.model { flex: 1 1 20rem; margin: 0; font-size: 0.92rem; }
.bench { display: grid; grid-template-columns: minmax(0, 1fr); gap: 0.4rem; }

[role="tabpanel"] { margin: 0; padding: 0; }

.caption { display: flex; align-items: center; justify-content: space-between; gap: 1rem; min-height: 2.4rem; }

/* A trial can be chosen from anywhere on the page, so its tab is never scrolled out of the window. */
.caption:has(.trials) { position: sticky; inset-block: 0; z-index: 2; background: var(--paper); }

.legend { display: flex; flex: none; gap: 1rem; margin: 0; font-size: 0.85rem; }
.legend span { display: flex; align-items: center; gap: 0.5rem; }
.legend span::before { content: ""; width: 9px; height: 15px; border-radius: 2px; box-shadow: 0 0 0 3px var(--slate); }
.legend .real::before { background: var(--water-blue); }
.legend .drawn::before { border: 2px solid var(--yellow-chalk); background: var(--slate); }

aside { outline: none; display: grid; grid-template-columns: minmax(0, 1fr); gap: 0.5rem; }

.step {
  display: grid;
  grid-template-columns: minmax(0, 1fr);
  gap: 0.5rem;
  padding: 0.75rem 0.9rem;
  border: 1px solid #dccdab;
  border-radius: var(--radius);
  background: #fffbf1;
}

.step h2 { margin: 0; color: var(--pine); font-size: 1.1rem; }
.step p { margin: 0; font-size: 0.92rem; line-height: 1.4; }
.leaflet { width: min(50rem, 100vw - 1rem); max-width: none; }
.leaflet h2 { margin: 0; }

.hot { --cup: #ffc2ad; }
.cold { --cup: #c4e2ff; }

@media (max-width: 980px) {
  /* With no box of the bench's to keep to, the trials' tabs stay on top over the panels too. */
  main { display: flex; flex-direction: column; align-items: stretch; padding-inline: 0.5rem; }
  .bench { display: contents; }
  .caption { margin-block: -0.1rem; }
  aside *, .timeline * { scroll-margin-top: 2.6rem; }
}

@media (max-width: 640px) {
  .legend { display: none; }
}
