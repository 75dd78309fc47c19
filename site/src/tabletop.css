.tabletop { position: relative; container-type: inline-size; }
canvas { display: block; width: 100%; height: auto; aspect-ratio: 2; touch-action: pan-y pinch-zoom; border-radius: var(--radius); }
canvas.pointing { cursor: pointer; }

/* The extra sky is for a larger sign, and tells the painter to enlarge the chambers' figures too. */
@media (max-width: 640px) {
  canvas { aspect-ratio: 1.6; }
}
