.ways { pointer-events: none; }
.doorway { fill: #e6d9bd; }
.jambs { stroke: #4a3a2c; stroke-width: 5; }
.ducal-door { fill: var(--wax); stroke: var(--gold); stroke-width: 2; }

.hidden-way {
  fill: none;
  stroke: #8fe3d4;
  stroke-width: 6;
  stroke-dasharray: 0 11;
  stroke-linecap: round;
  filter: drop-shadow(0 0 3px #000);
}

.route {
  fill: none;
  stroke: var(--errand);
  stroke-width: 9;
  stroke-linecap: round;
  stroke-linejoin: round;
  filter: drop-shadow(0 0 2px #000) drop-shadow(0 0 1px #000);
  pointer-events: none;
}

.notice { fill: #fffaf0; stroke: var(--ink); stroke-width: 1.3; }
.notice circle { fill: var(--wax); stroke: none; }
.keyhole { fill: var(--ink); }
.keyhole circle { fill: #8fe3d4; stroke: var(--ink); stroke-width: 1.5; }
