.prize { flex: none; width: 3.6rem; height: auto; overflow: visible; transform-origin: top; }

.gold { --rim: #c98a06; --face: #ffd95e; --hands: #8a5a00; }
.silver { --rim: #8794a0; --face: #e4eaef; --hands: #56626d; }
.bronze { --rim: #8a4f24; --face: #dc9a62; --hands: #603312; }

.ribbon { fill: var(--pine); }
.front { fill: #a8431f; }
.rim { fill: var(--rim); }
.face { fill: var(--face); }
.hands { fill: none; stroke: var(--hands); stroke-width: 3.5; stroke-linecap: round; stroke-linejoin: round; }
.glint { fill: var(--rim); transform-box: fill-box; transform-origin: center; }

.unearned * { display: none; }
.unearned .rim { display: inline; fill: none; stroke: #c9b78f; stroke-width: 2; stroke-dasharray: 4 5; translate: 0 -11px; }

@media (prefers-reduced-motion: no-preference) {
  .prize:not(.unearned) { animation: swing-in 1s ease-out; }
  .glint { animation: twinkle 0.7s 3; }
}

@keyframes swing-in {
  0% { scale: 0.2; rotate: -30deg; }
  35% { scale: 1.45; rotate: 18deg; }
  65% { rotate: -10deg; }
}

@keyframes twinkle {
  50% { scale: 1.8; }
}
