h2 { outline: none; }
.row { margin-block: -0.25rem; }

.standing { display: flex; align-items: center; gap: 0.75rem; }
.standing b { display: block; color: var(--pine); font-family: var(--font-heading); font-size: 1.15rem; }

.tray { display: flex; align-items: center; gap: 0.5rem; padding: 0.35rem 0.6rem; border-radius: 7px; background: var(--paper); font-size: 0.92rem; }
.tray b { white-space: nowrap; }
.mugs { flex: 1; display: flex; min-width: 0; justify-content: center; color: #96643a; }
.mugs span { display: flex; min-width: 0; }
.poured { opacity: 0.25; }
