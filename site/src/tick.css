span { display: inline-flex; color: var(--unmatched, #b3401c); }
.matched { color: var(--matched, #1d7a43); }
