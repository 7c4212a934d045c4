.accuser { display: grid; grid-template-columns: 6.5rem 1fr; align-items: center; gap: 1rem; }
.accuser small { font-size: 0.9rem; letter-spacing: 0.08em; text-transform: uppercase; }
.accuser h2 { color: var(--wax); }

.charge { padding: 0.6rem 0.9rem; border-inline-start: 4px solid var(--wax); background: #a32f3614; }
.speech { font-size: 1.15rem; font-style: italic; outline: none; }

.answers { display: grid; gap: 0.4rem; }
.answers button { flex-wrap: wrap; justify-content: space-between; height: auto; padding: 0.55rem 0.8rem; font-size: 1rem; text-align: start; white-space: normal; }
.answers small { font-weight: 400; }

.witnesses { display: grid; grid-template-columns: repeat(auto-fit, minmax(4.2rem, 1fr)); gap: 0.4rem; }
.witnesses button { flex-direction: column; gap: 0.2rem; height: auto; padding: 0.5rem 0.2rem; }
.witnesses button :global(svg) { width: 3rem; height: 3rem; }
footer small { margin-inline-end: auto; }

.lesson ul { margin: 0.4rem 0; font-weight: 600; }
