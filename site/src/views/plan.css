.frame {
  position: relative;
  flex: 1 1 auto;
  min-height: 0;
  border-radius: 8px;
  background: radial-gradient(ellipse at center, #243330, #172120 85%);
}

.plan { display: block; width: 100%; height: 100%; user-select: none; }
.elsewhen .room { opacity: 0.55; }

.banner {
  position: absolute;
  inset: auto 0 -0.4rem;
  width: fit-content;
  margin: 0 auto;
  padding: 0 0.7rem;
  border-radius: 1rem;
  background: var(--gold);
  color: var(--ink);
  font-size: 0.9rem;
  pointer-events: none;
}

.room { outline: none; }
.room.open { cursor: pointer; }
.halo { fill: none; stroke: transparent; stroke-width: 5; transition: stroke 0.2s; }
.room.here .halo { stroke: var(--gold); filter: drop-shadow(0 0 7px var(--gold)); }
.room.open:hover .halo, .room:focus-visible .halo { stroke: #fff; }

.nameplate rect { fill: var(--paper); stroke: #4a3a2c; opacity: 0.94; }
.nameplate text { fill: var(--ink); font-size: 16px; font-weight: 600; text-anchor: middle; }
.nameplate.unvisited rect { fill: #11151f; stroke: var(--gold); }
.nameplate.unvisited text { fill: var(--gold); }
.short { display: none; }

@media (width < 640px) {
  .nameplate rect, .long { display: none; }
  .nameplate .short { display: inline; font-size: 30px; paint-order: stroke; stroke: var(--paper); stroke-width: 8; stroke-linejoin: round; }
  .nameplate.unvisited .short { stroke: #11151f; }
}
