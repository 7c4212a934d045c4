.scene {
  display: flex;
  flex-direction: column;
  gap: 0.8rem;
  padding: 0.9rem 1rem 0;
  border: 1px solid var(--rule);
  border-radius: 8px;
  background: var(--panel);
  outline: none;
}

h2 { margin: 0 0 0.2rem; font-size: 1.55rem; font-weight: 400; color: var(--gold); }
p { margin: 0; line-height: 1.35; }
header p { font-style: italic; color: #cfc8b8; }
small { display: block; font-size: 0.87rem; line-height: 1.3; color: #b4b2ad; }

.news, .company, .choices { display: grid; gap: 0.5rem; }
.company:empty, .choices:empty { display: none; }
.news:empty { margin-top: -0.8rem; }

blockquote {
  margin: 0;
  padding: 0.65rem 0.8rem;
  border: 0;
  border-radius: 3px;
  background: var(--paper);
  color: var(--ink);
  font-style: normal;
  animation: unfold 0.3s;
}

blockquote small { margin-top: 0.35rem; color: var(--faded-ink); }
blockquote .warning { color: var(--wax); font-weight: 600; }
.gossip { display: flex; gap: 0.5rem; font-size: 0.92rem; color: var(--gold); }
.gossip :global(svg) { flex: none; margin-top: 0.15rem; }

.company { margin: 0; padding: 0; list-style: none; }
.company li { display: grid; grid-template-columns: auto 1fr auto; align-items: center; gap: 0.6rem; margin: 0; line-height: 1.25; }
.obstacle { grid-column: 2 / -1; margin-top: -0.5rem; font-style: italic; }

button { border-color: var(--rule); background: #252d41; }
button:hover:enabled { border-color: var(--gold); }

.choice {
  justify-content: start;
  gap: 0.7rem;
  height: auto;
  padding: 0.5rem 0.7rem;
  line-height: 1.25;
  text-align: start;
  white-space: normal;
}

.choice :global(svg) { flex: none; width: 1.3rem; height: 1.3rem; color: var(--gold); }
.choice small { font-weight: 400; }
.choice.miracle { border-color: #b9505a; background: #5c222b; }
.choice.miracle small { color: #e8cfc9; }

footer {
  --gap: 0.35rem;
  display: grid;
  gap: 0.35rem;
  padding-block: 0.7rem;
  border-top: 1px solid var(--rule);
  background: var(--panel);
}

footer button { padding-inline: 0.5rem; font-size: 0.88rem; }
.timing button { gap: 0.25rem; padding-inline: 0.35rem; }
.time-bar { display: flex; gap: 0.35rem; }

/* The look shrinks a button while it's pressed, which would take its edge from under the pointer. */
.time-bar button:active { scale: none; }

/* The panel's height is fixed, and its footer stays at the bottom. */
@media (width >= 1200px) {
  .scene {
    overflow-y: auto;
    /* A scrollbar that came and went could make the footer wrap, and move its buttons. */
    scrollbar-gutter: stable;
    /* This keeps whatever has the focus clear of the footer. */
    scroll-padding-bottom: 12rem;
  }

  footer { position: sticky; bottom: 0; margin-top: auto; }
}

/* The panel grows and shrinks with every move, so the bar is at the foot of the window. */
@media (width < 1200px) {
  .time-bar {
    position: fixed;
    inset: auto 0 0;
    z-index: 1;
    align-items: center;
    gap: 0.75rem;
    height: var(--time-bar-height);
    padding-inline: 1rem;
    border-top: 1px solid var(--rule);
    background: var(--night);
  }

  .time-bar button { width: min(50vw - 1.375rem, 12rem); min-height: 2.25rem; }
}

@keyframes unfold { from { opacity: 0; translate: 0 -6px; } }
