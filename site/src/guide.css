.guide { display: grid; grid-template-columns: repeat(auto-fit, minmax(16rem, 1fr)); gap: 1rem 2rem; }
h3 { margin: 0; color: var(--pine); font-size: 1.05rem; }
ol, ul { margin: 0; padding-left: 1.2rem; }
.last-act { margin-block: 1rem; }
li, section p { margin: 0.5rem 0 0; }
