.tabletop { position: relative; container-type: inline-size; }
canvas { display: block; width: 100%; height: auto; aspect-ratio: 2; touch-action: pan-y pinch-zoom; border-radius: var(--radius); }
canvas.pointing { cursor: pointer; }
