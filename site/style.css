@import "stet/look";

@palette { color: #b8862d; gray: warm }

:root {
  --font-sans: "Iowan Old Style", "Palatino Linotype", Palatino, Georgia, "Liberation Serif", serif;
  --font-heading: var(--font-sans);
  --font-size: 16px;
  --radius: 5px;
  --night: #11151f;
  --panel: #1b2130;
  --rule: #333c52;
  --control: #252d41;
  --soft-text: #cfc8b8;
  --dim-text: #b4b2ad;
  --gold: #e6bd63;
  --paper: #f5ecd7;
  --ink: #2d2218;
  --faded-ink: #6a5843;
  --wax: #a32f36;
  --errand: #ff8fc7;
}

html, body { background: var(--night); }

/* This keeps whatever has the focus clear of the clock, which stays at the top of a small screen. */
@media (width < 860px) { html { scroll-padding-top: 4.5rem; } }

.page {
  display: grid;
  gap: 0.75rem;
  /* views/time_bar.css has a rule for windows that are wider than this. */
  max-width: 1760px;
  margin-inline: auto;
  padding: 0.75rem 1rem 1rem;
  background: var(--night);
}

.trouble { margin: 0; padding: 0.65rem 0.8rem; border-radius: 3px; background: var(--wax); color: #fff; }

/* A tip lies over the next room or lane, so the pointer has to go through it. */
.tip { pointer-events: none; }

@media (prefers-reduced-motion: reduce) {
  * { animation: none !important; transition: none !important; }
}

/* Every dialog is a card of the same paper. views/time_bar.css keeps it clear of the bar. */
dialog.card-dialog {
  display: grid;
  gap: 0.9rem;
  width: min(38rem, 100vw - 1.5rem);
  max-width: none;
  padding: clamp(1rem, 4vw, 1.75rem);
  border: 6px double #b8862d;
  background: var(--paper);
  color: var(--ink);
  font-size: 1.05rem;
  line-height: 1.4;
}

dialog.card-dialog::backdrop { background: #0a0d1499; backdrop-filter: none; }
.card-dialog > *, .card-dialog p { margin: 0; }
.card-dialog h2 { margin: 0; font-size: clamp(1.45rem, 5vw, 2rem); font-weight: 400; line-height: 1.1; outline: none; }
.card-dialog small { color: var(--faded-ink); }
.card-dialog > footer { display: flex; flex-wrap: wrap; align-items: center; justify-content: end; gap: 0.5rem; }
.card-dialog button { border: 1px solid #cdb98f; background: #fffaf0; }
.card-dialog button:hover { border-color: var(--wax); }
.card-dialog button.primary { border-color: var(--wax); background: var(--wax); color: #fff; }

/* A notice is drawn inside the open dialog, but keeps its own colors. */
.card-dialog #notices button { border: 0; background: none; }
