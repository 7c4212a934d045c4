.scene {
  display: flex;
  flex-direction: column;
  gap: 0.8rem;
  padding: 0.9rem 1rem 0;
  border: 1px solid var(--rule);
  border-radius: 8px;
  background: var(--panel);
  outline: none;
}

h2 { margin: 0 0 0.2rem; font-size: 1.55rem; font-weight: 400; color: var(--gold); }
p { margin: 0; line-height: 1.35; }
header p { font-style: italic; color: var(--soft-text); }
small { display: block; font-size: 0.87rem; line-height: 1.3; color: var(--dim-text); }

.news, .company, .choices { display: grid; gap: 0.5rem; }
.company:empty, .choices:empty { display: none; }
.news:empty { margin-top: -0.8rem; }

blockquote {
  margin: 0;
  padding: 0.65rem 0.8rem;
  border: 0;
  border-radius: 3px;
  background: var(--paper);
  color: var(--ink);
  font-style: normal;
  animation: unfold 0.3s;
}

blockquote small { margin-top: 0.35rem; color: var(--faded-ink); }
blockquote .warning { color: var(--wax); font-weight: 600; }
.gossip { display: flex; gap: 0.5rem; font-size: 0.92rem; color: var(--gold); }
.gossip :global(svg) { flex: none; margin-top: 0.15rem; }

.company { margin: 0; padding: 0; list-style: none; }
.company li { display: grid; grid-template-columns: auto 1fr auto; align-items: center; gap: 0.6rem; margin: 0; line-height: 1.25; }
.obstacle { grid-column: 2 / -1; margin-top: -0.5rem; font-style: italic; }

button { border-color: var(--rule); background: var(--control); }
button:hover:enabled { border-color: var(--gold); }

.choice {
  justify-content: start;
  gap: 0.7rem;
  height: auto;
  padding: 0.5rem 0.7rem;
  line-height: 1.25;
  text-align: start;
  white-space: normal;
}

.choice :global(svg) { flex: none; width: 1.3rem; height: 1.3rem; color: var(--gold); }
.choice small { font-weight: 400; }
.choice.miracle { border-color: #b9505a; background: #5c222b; }
.choice.miracle small { color: #e8cfc9; }

/* time_bar.css keeps this at the bottom of the panel in a large window, and places the bar in it. */
footer {
  --gap: 0.35rem;
  display: grid;
  gap: 0.35rem;
  padding-block: 0.7rem;
  border-top: 1px solid var(--rule);
  background: var(--panel);
}

footer button { padding-inline: 0.5rem; font-size: 0.88rem; }
.timing button { gap: 0.25rem; padding-inline: 0.35rem; }

@media (width >= 1200px) { .scene { overflow-y: auto; } }

@keyframes unfold { from { opacity: 0; translate: 0 -6px; } }
