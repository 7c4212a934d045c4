.journal {
  padding: 0.9rem 1rem 1rem 1.5rem;
  border-radius: 3px 8px 8px 3px;
  background: linear-gradient(to right, #7b2a30 7px, #0003 7px, transparent 20px), var(--paper);
  color: var(--ink);
  line-height: 1.3;
  overflow-y: auto;
}

.journal :global([role="tabpanel"]) { padding-top: 0.6rem; }
h2 { margin: 0; font-size: 1.55rem; font-weight: 400; }
h3 { display: flex; justify-content: space-between; margin: 0 0 0.15rem; font-size: 1.05rem; }
p { margin: 0; font-size: 0.94rem; }
small { display: block; color: var(--faded-ink); }
section { margin-top: 0.7rem; padding-top: 0.7rem; border-top: 1px solid #d9c9a5; }
.best, .tally { font-style: italic; color: var(--faded-ink); }

.stamp { padding: 0 0.4rem; border: 2px solid; border-radius: 3px; color: var(--wax); font-size: 0.8rem; text-transform: uppercase; rotate: -5deg; }

.leads { margin: 0.3rem 0; padding-inline-start: 1.1rem; font-size: 0.9rem; }
.leads li { margin: 0; }
.wanting { color: var(--wax); }

.pencil { padding: 0.3rem 0.5rem; border: 1px dashed #8794a8; border-radius: 3px; color: #3f506b; font-style: italic; }
.pencil p, summary { font-size: 0.9rem; }
details, summary { min-height: 0; margin: 0; padding: 0; border: 0; font-weight: 400; }
summary::after { flex: none; }
.provenance { display: grid; grid-template-columns: auto 1fr; align-items: start; gap: 0.5rem; margin-top: 0.4rem; }

.loose-ends p { margin-top: 0.4rem; }

.diary { margin: 0; padding: 0; list-style: none; font-size: 0.94rem; }
.diary li { display: flex; gap: 0.6rem; margin: 0 0 0.3rem; }
time { color: var(--faded-ink); font-variant-numeric: lining-nums tabular-nums; }
