.tabletop { position: relative; }
canvas { display: block; width: 100%; height: auto; aspect-ratio: 2; border-radius: var(--radius); }
