@import "stet/look";

@palette { color: #b8862d; gray: warm }

:root {
  --font-sans: "Iowan Old Style", "Palatino Linotype", Palatino, Georgia, "Liberation Serif", serif;
  --font-heading: var(--font-sans);
  --font-size: 16px;
  --radius: 5px;
  --night: #11151f;
  --panel: #1b2130;
  --rule: #333c52;
  --gold: #e6bd63;
  --paper: #f5ecd7;
  --ink: #2d2218;
  --faded-ink: #6a5843;
  --wax: #a32f36;
}

html, body { background: var(--night); }

.page {
  display: grid;
  gap: 0.75rem;
  max-width: 1760px;
  margin-inline: auto;
  padding: 0.75rem 1rem 1rem;
  background: var(--night);
}

@media (prefers-reduced-motion: reduce) {
  * { animation: none !important; transition: none !important; }
}
