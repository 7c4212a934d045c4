.timetable { flex: none; padding: 0.5rem 0.75rem 0.6rem; border: 1px solid var(--rule); border-radius: 8px; background: var(--panel); }
header { display: flex; align-items: center; gap: 0.75rem; margin-bottom: 0.35rem; }
h2 { margin: 0; font-size: 1.15rem; font-weight: 400; color: var(--gold); }
select { width: auto; min-height: 0; padding-block: 0.15rem; border-color: var(--rule); background-color: var(--control); font-size: 0.9rem; }
input { flex: 1; min-width: 3rem; min-height: 0; }
time { font-variant-numeric: lining-nums tabular-nums; }

.scroller { overflow-x: auto; }
svg { display: block; width: 100%; min-width: 34rem; max-height: 30vh; user-select: none; }
text { fill: var(--paper); font-size: 11.5px; }
.name { font-size: 13px; }
.tick { fill: var(--dim-text); text-anchor: middle; }
.stranger { fill: #8b92a3; font-style: italic; text-anchor: middle; }
.track { fill: #141926; }
.stay rect { fill: #3a4766; }
.stay text { text-anchor: middle; pointer-events: none; }
.stay .spot { fill: transparent; cursor: pointer; }
.stay .spot:hover { fill: #fff3; }
.away { stroke: var(--errand); stroke-width: 4; }
.past { fill: #11151f80; pointer-events: none; }
.cursor { fill: none; stroke: var(--paper); pointer-events: none; }

.key { display: flex; flex-wrap: wrap; gap: 0 0.7rem; margin: 0.3rem 0 0; padding: 0; list-style: none; font-size: 0.8rem; line-height: 1.3; color: var(--dim-text); }
.key li { margin: 0; }
.key b { color: var(--paper); }
.away-key::before { content: ""; display: inline-block; width: 1rem; height: 4px; margin-inline-end: 0.3rem; background: var(--errand); vertical-align: middle; }

.rumor { fill: var(--gold); stroke: var(--gold); stroke-width: 2; pointer-events: none; }
.sealed { stroke-dasharray: 2 4; }
footer { display: flex; flex-wrap: wrap; align-items: center; gap: 0.2rem 0.4rem; min-height: 2.4rem; margin-top: 0.3rem; }
button { background: var(--control); }
.prediction { flex: 1 1 16rem; margin: 0; font-size: 0.9rem; line-height: 1.3; color: var(--soft-text); }

@media (width < 860px) { svg { min-width: 44rem; max-height: none; } }

/* A high-contrast theme repaints the panel, but nothing in the chart, so that takes its colors too. */
@media (forced-colors: active) {
  .timetable { --errand: Highlight; }
  text, .tick, .stranger { fill: CanvasText; }
  .track { fill: none; stroke: CanvasText; stroke-width: 0.5; stroke-dasharray: 1 3; }
  .stay rect:not(.spot) { fill: Canvas; stroke: CanvasText; stroke-width: 0.75; }
  .stay .spot:hover, .past { fill: CanvasText; fill-opacity: 0.16; }
  .cursor { stroke: CanvasText; stroke-width: 2; }
  .rumor { fill: LinkText; stroke: LinkText; }
  .away-key::before { forced-color-adjust: none; }
}
