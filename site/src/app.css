main { display: grid; grid-template-columns: 20.5rem minmax(0, 1fr) 19.5rem; gap: 0.75rem; }
.board { display: flex; flex-direction: column; gap: 0.75rem; min-width: 0; }

/* On a large screen, everything is in view at once, and the side panels scroll by themselves.
   views/time_bar.css relies on this fixed height, and on the same 1200 pixels. */
@media (width >= 1200px) {
  main { height: max(36rem, 100dvh - 5.5rem); grid-template-rows: minmax(0, 1fr); }
}

@media (width < 1200px) {
  main { grid-template-columns: 19rem minmax(0, 1fr); }
  main > :global(aside) { grid-column: 1 / -1; }
}

@media (width < 860px) {
  main { grid-template-columns: minmax(0, 1fr); }
  .board { display: contents; }
  .board > :global(:first-child) { order: -1; }
}
