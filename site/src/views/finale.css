header { display: grid; justify-items: center; gap: 0.4rem; }
ol { display: grid; gap: 0.8rem; padding: 0; list-style: none; }
li { margin: 0; padding-top: 0.8rem; border-top: 1px solid #d9c9a5; }
h3 { margin: 0; font-size: 1.05rem; }
.excuse { font-style: italic; }
.provenance, details { font-size: 0.93rem; color: var(--faded-ink); }
details, summary { min-height: 0; margin: 0; padding: 0; border: 0; font-weight: 400; }

.account { display: flex; flex-wrap: wrap; align-items: center; column-gap: 0.8rem; }
.account p { flex: 1 1 14rem; }
.chain { display: flex; flex-wrap: wrap; align-items: center; margin: 0.35rem 0; }
.chain span { margin-bottom: 1.1rem; padding: 0 0.7rem; border-bottom: 2px solid #b8862d; font-size: 0.8rem; }

.verdict { padding: 0.8rem 1rem; border: 3px double var(--wax); text-align: center; }
.verdict strong { display: block; color: var(--wax); font-size: 1.3rem; letter-spacing: 0.06em; text-transform: uppercase; }
.best { text-align: center; }
