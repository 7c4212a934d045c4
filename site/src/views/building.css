.floor { stroke: #4a3a2c; stroke-width: 5; }
.floor-boards { fill: url(#boards); }
.floor-marble { fill: url(#marble); }
.floor-flags { fill: url(#flags); }
.floor-carpet { fill: url(#carpet); }
.floor-grass { fill: url(#grass); stroke: #3c5c3a; }

.roof {
  transform-box: fill-box;
  transform-origin: center;
  transition: opacity 0.5s, scale 0.5s;
}

.roof.lifted { opacity: 0; scale: 1.15; pointer-events: none; }
.covering { fill: var(--roof); stroke: #11151f; stroke-width: 6; }
.roof-tile { --roof: #774434; }
.roof-slate, .roof-spire { --roof: #404c66; }
.roof-copper { --roof: #3f7269; }
.roof-glass { --roof: #3d6172; }
.roof-treetops { --roof: #1b3026; }
.texture { fill: url(#shingles); }
.roof-glass .texture { fill: url(#panes); }
.ridge { fill: none; stroke: #fff3; stroke-width: 2; }
.roof-copper .ridge { stroke: #c9a24e; }
