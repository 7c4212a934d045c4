.masthead { display: grid; grid-template-columns: 1fr auto 1fr; align-items: center; gap: 0.5rem 1rem; }
h1 { margin: 0; font-size: 1.6rem; font-weight: 400; color: var(--paper); }
h1 em { color: var(--gold); }
.tools { display: flex; justify-content: end; gap: 0.25rem; }

.clock { display: flex; align-items: center; gap: 0.75rem; }
time { font-size: 2.1rem; line-height: 1; color: var(--gold); font-variant-numeric: lining-nums tabular-nums; }
.clock p { display: grid; min-width: 9.5rem; margin: 0; font-size: 0.9rem; line-height: 1.25; color: var(--muted-foreground); }

.dial { width: 46px; }
.face { fill: var(--paper); stroke: var(--gold); stroke-width: 3; }
.spent { fill: none; stroke: #a32f3655; stroke-width: 20; transition: stroke-dasharray 0.25s; }
.mark { stroke: var(--ink); }
.hand { stroke: var(--ink); stroke-width: 2; stroke-linecap: round; transition: rotate 0.25s; }

@media (width < 860px) {
  /* The clock stays. The row above it scrolls away, unless Tab has reached one of its buttons. */
  .masthead { position: sticky; top: -2.6rem; z-index: 1; grid-template: 2.25rem auto / 1fr auto; padding-bottom: 0.3rem; background: var(--night); }
  .masthead:has(:global(:focus-visible)) { top: 0; }
  h1 { font-size: 1.2rem; }
  .clock { grid-area: 2 / 1 / auto / -1; justify-content: center; }
}
