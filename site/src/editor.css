.heading { display: flex; align-items: center; margin-block: -0.25rem; }
.heading h2 { flex: 1; }

section :global([role="tablist"]) { gap: 0; margin: 0; }

section :global([role="tab"]) {
  flex: 1 1 0;
  justify-content: center;
  padding-inline: 2px;
  font-size: 0.82rem;
  line-height: 1.1;
  white-space: normal;
}

.site { display: grid; grid-template-columns: minmax(0, 1fr); align-content: center; gap: 0.3rem; min-height: 9.9rem; }
.rock { display: grid; justify-items: center; gap: 0.75rem; text-align: center; }

.setting { display: flex; align-items: center; gap: 0.25rem; }
.setting > :first-child { flex: 0 0 4.6rem; font-size: 0.85rem; font-weight: 600; }
.setting select { flex: 1; min-width: 0; }
.segmented { flex: 1; display: flex; flex-wrap: nowrap; min-width: 0; }
.segmented button { flex: 1; min-width: 0; padding-inline: 0; }
.segmented [aria-pressed="true"] { background: var(--slate); color: var(--yellow-chalk); }

.comparison { min-height: 3.4rem; padding: 0.4rem 0.6rem; border-radius: 7px; background: #fbe6d4; }
.comparison.agreed { background: #dcefd6; }

/* In one column, the settings go right under the timeline that they change. */
@media (max-width: 980px) {
  .editor { order: -1; }
}
