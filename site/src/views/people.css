.token { pointer-events: none; transition: translate 0.26s ease-out, opacity 0.26s; filter: drop-shadow(0 2px 2px #0008); }
.token.remembered { opacity: 0.7; filter: grayscale(0.5); }
.seal { fill: var(--gold); stroke: var(--ink); stroke-width: 2; }
.away { fill: var(--ink); stroke: var(--errand); stroke-width: 5; stroke-dasharray: 9 3.57; }

text {
  font-size: 13px;
  font-weight: 600;
  text-anchor: middle;
  fill: var(--paper);
  stroke: var(--ink);
  stroke-width: 4;
  stroke-linejoin: round;
  paint-order: stroke;
}

.you text { fill: var(--gold); }

@media (width < 640px) {
  .token { scale: 1.4; }
  text { display: none; }
}
