.goal { margin: 0.4rem 0; padding: 0.5rem 0.7rem; border-inline-start: 4px solid var(--wax); background: #a32f3612; outline: none; }
.goal p { margin: 0; }
.aim { font-weight: 600; }
.goal .hint { margin-top: 0.35rem; font-size: 0.92rem; }
.goal button { color: var(--wax); font-size: 0.9rem; }

.rules { display: block; margin: 0; }
dt { margin-top: 0.6rem; font-size: 1rem; font-weight: 600; color: var(--ink); }
dd { margin: 0; }

.cast { display: grid; grid-template-columns: repeat(8, 1fr); gap: 0.25rem; }
.burn { margin-inline-end: auto; }
.keys { display: flex; flex-wrap: wrap; gap: 0.2rem 1.2rem; font-size: 0.9rem; }
.keys :global(div) { gap: 0.3rem; padding: 0; border: 0; }
.keys :global(kbd kbd) { border-color: #cdb98f; background: #fffaf0; color: var(--ink); }
