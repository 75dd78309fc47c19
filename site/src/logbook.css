.ledger { gap: 0.3rem; padding-block: 0.55rem; }
.ledger p, ul { font-size: 0.82rem; font-variant-numeric: tabular-nums; }

.shares { display: flex; height: 8px; overflow: hidden; border-radius: 4px; background: #e8dfc9; }
.shares span, li::before { background: var(--share); }
:is(.shares, ul) > :nth-child(1) { --share: #d38c4a; }
:is(.shares, ul) > :nth-child(2) { --share: #3f6f82; }
:is(.shares, ul) > :nth-child(3) { --share: var(--water-blue); }

ul { display: grid; grid-template-columns: repeat(3, 1fr); margin: 0; padding: 0; list-style: none; }
li { margin: 0; white-space: nowrap; }
li::before { content: ""; display: inline-block; width: 8px; height: 8px; margin-right: 5px; border-radius: 50%; }
