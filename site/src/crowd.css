ul, ol { display: grid; gap: 0.2rem; margin: 0; padding: 0; list-style: none; font-size: 0.92rem; }
li { margin: 0; }

.needs li, .needs span { display: flex; align-items: center; gap: 0.4rem; }
.needs .met { color: #1d7a43; }

.show { gap: 0.8rem; padding: 1rem; }
.show h2 { outline: none; font-size: 1.3rem; }
.pranks li { justify-self: start; padding: 0.15rem 0.7rem; border-radius: 1rem; background: var(--cup); }

form { display: grid; grid-template-columns: repeat(3, minmax(0, 1fr)); gap: 0.6rem 0.4rem; }
form > :not(label) { grid-column: 1 / -1; justify-self: stretch; }

.outcomes { padding: 0.7rem 1rem; border: 4px solid #96643a; border-radius: var(--radius); background: #4a2e1c; }
.outcomes li { display: flex; align-items: baseline; justify-content: space-between; color: #ffb199; font-weight: 600; }
.outcomes .met { color: #a5eeb0; }
.outcomes:has(:nth-child(4)) { gap: 0; padding-block: 0.4rem; line-height: 1.3; }
.outcomes b { color: var(--chalk); font-size: 1.35rem; }

.honors { display: flex; align-items: center; gap: 0.6rem; color: var(--pine); line-height: 1.2; }
.stars { color: #d98e04; font-size: 2.6rem; line-height: 1; }
h3 { margin: 0 0 -0.4rem; font-size: 1rem; }
