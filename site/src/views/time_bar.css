/* What keeps "Take back" and "Wait" in their places, here and in the rest of the page.
   pressing_again.tests checks it. */

.time-bar { display: flex; gap: 0.35rem; }

/* The look shrinks a button while it's pressed, which would take its edge from under the pointer. */
.time-bar :global(button:active) { scale: none; }

/* In a small window, the room's panel grows and shrinks with every move, so the bar is at the foot
   of the window. */
@media (width < 1200px) {
  .time-bar {
    position: fixed;
    inset: auto 0 0;
    z-index: 1;
    align-items: center;
    gap: 0.75rem;
    height: var(--time-bar-height);
    padding-inline: 1rem;
    border-top: 1px solid var(--rule);
    background: var(--night);
  }

  .time-bar :global(button) { width: min(50vw - 1.375rem, 12rem); min-height: 2.25rem; }

  /* It mustn't hide the focus or the end of the page. */
  :global(html) {
    --time-bar-height: 3rem;
    padding-bottom: var(--time-bar-height);
    scroll-padding-bottom: calc(var(--time-bar-height) + 0.5rem);
  }

  /* No notice or dialog may take a press that was meant for it. */
  :global(#notices) { margin-bottom: var(--time-bar-height); }
  :global(dialog) { bottom: var(--time-bar-height); max-height: calc(100% - var(--time-bar-height) - 1.5rem); }
}

/* In a large window, app.css fixes the panel's height, and the bar is in the panel's footer. */
@media (width >= 1200px) {
  :global(.scene > footer) { position: sticky; bottom: 0; margin-top: auto; }

  :global(.scene) {
    /* This keeps whatever has the focus clear of the footer. */
    scroll-padding-bottom: 12rem;
    /* A scrollbar that came and went could make the footer wrap, and move its buttons. */
    scrollbar-gutter: stable;
  }

  /* A short window mustn't scroll to follow what changes in a panel, since that moves the buttons. */
  :global(main) { overflow-anchor: none; }
}

/* The page is centered here, so the scrollbar that a notice brings would move every button. */
@media (width > 1760px) { :global(html) { scrollbar-gutter: stable; } }
