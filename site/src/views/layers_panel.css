.layers { display: grid; grid-template-rows: auto auto 1fr auto; }
.summary { margin: 0; font-size: 0.85rem; }
svg { width: 100%; max-height: 20rem; align-self: center; overflow: visible; }

/* Each has room for two lines, so that the bars don't move from under the pointer. */
.summary, .readout { min-height: 2lh; }
.readout { margin: 0.3rem 0 0; font-size: 0.8rem; font-variant-numeric: tabular-nums; color: var(--muted-foreground); }

text { font-size: 10px; fill: var(--muted-foreground); }
.height, .beam-label { text-anchor: end; }
.times { text-anchor: middle; }
.beam { fill: rgb(255 244 214 / 0.08); }
.beam-label { fill: rgb(255 244 214 / 0.75); }

.row { fill: transparent; }
.current .row { fill: rgb(255 255 255 / 0.12); }
.vapor-thin { fill: #3a4b60; }
.vapor-swept { fill: var(--field); }
.vapor-ready { fill: var(--sensitive); }
.vapor-fog { fill: var(--foggy); }

.window { fill: var(--sensitive); opacity: 0.06; }
.window, .limit { pointer-events: none; }
.trails { color: var(--sensitive); }
.fog { color: var(--foggy); }
.limit line { stroke: currentColor; stroke-dasharray: 3 3; }
.limit text { fill: currentColor; translate: 2px; }
.first text { text-anchor: end; translate: -2px; }

/* A contrast theme leaves a drawing's colors alone, so it needs the dark that they were chosen for. */
@media (forced-colors: active) {
  svg { padding: 0.25rem; border-radius: 3px; background: var(--room); }
}
