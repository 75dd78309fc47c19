.trials, .strip { min-width: 0; display: flex; align-items: center; }
.trials { gap: 0.5rem; }
button { flex: none; }

/* A row scrolls by whole pixels, so without the padding the last tab could lose a sliver. */
.trials :global([role="tablist"]) { min-width: 0; margin: 0; padding-right: 2px; overflow-x: auto; }

.strip > button {
  display: grid;
  place-items: center;
  width: 28px;
  height: 32px;
  border-radius: 7px;
  background: var(--pine);
  color: var(--chalk);
}

.strip > button:first-child { margin-right: 4px; }
.strip > button:last-child { margin-left: 4px; }
.strip > button:disabled { opacity: 0.2; }
