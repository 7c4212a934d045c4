main { display: grid; grid-template-columns: 21rem minmax(0, 1fr); gap: 0.75rem; }
