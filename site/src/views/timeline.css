.chart { display: grid; grid-template-columns: 2.6rem minmax(0, 1fr); gap: 0.2rem 0.4rem; }

header {
  grid-column: 1 / -1;
  display: flex;
  flex-wrap: wrap;
  align-items: baseline;
  justify-content: space-between;
  gap: 0 1rem;
}

.second { margin-top: 0.6rem; }

.key { display: flex; flex-wrap: wrap; gap: 0 1rem; margin: 0; padding: 0; list-style: none; }
.key li { display: flex; align-items: center; gap: 0.35rem; margin: 0; }
.key li::before { content: ""; width: 0.9rem; box-sizing: border-box; }
.key-ready::before { height: 0.5rem; background: var(--sensitive); }
.key-fog::before { height: 0.5rem; background: var(--foggy); }
.key-beam::before { height: 0.5rem; border-block: 1px dashed #fff4d6; }
.key-estimate::before { border-top: 2px solid var(--sensitive); }
.key-uncorrected::before { border-top: 2px dashed var(--faded); }
.key-truth::before { border-top: 2px dotted white; }

.key, .scale, .hours { font-size: 0.75rem; color: var(--muted-foreground); }
.scale { display: grid; align-content: space-between; justify-items: end; line-height: 1; white-space: nowrap; }
.hours { grid-column: 2; display: flex; justify-content: space-between; }

/* A label has no width of its own, so that it's centered on its hour. */
.hours span { display: flex; justify-content: center; width: 0; }
.hours span:last-child { justify-content: end; }

svg { grid-column: 2; width: 100%; border-radius: 3px; background: var(--room); }
svg * { vector-effect: non-scaling-stroke; }
.heights { height: 4rem; }
.spells { height: 0.7rem; }
.mishap { height: 0.75rem; }
.rates { height: 6rem; }

.ready { fill: var(--sensitive); opacity: 0.6; }
.fog { fill: var(--foggy); opacity: 0.75; }
.beam { fill: none; stroke: rgb(255 244 214 / 0.4); stroke-dasharray: 3 4; }
.spells rect { fill: var(--look); }
.spells rect:hover { filter: brightness(1.25); }

/* The round ends leave a dot for a mishap that was found at once. */
.mishap line { stroke: var(--mishap); stroke-width: 5; stroke-linecap: round; }

.grid { stroke: var(--line); }
.range { fill: var(--sensitive); opacity: 0.18; }
.estimate { fill: none; stroke: var(--sensitive); stroke-width: 2; }
.uncorrected { fill: none; stroke: var(--faded); stroke-width: 1.5; stroke-dasharray: 5 4; }
.truth { stroke: white; stroke-width: 1.5; stroke-dasharray: 2 4; }
.now { stroke: rgb(255 255 255 / 0.6); }

/* The charts keep their colors in a contrast theme, so the key has to as well. */
@media (forced-colors: active) {
  .key-ready::before, .key-fog::before { forced-color-adjust: none; outline: 2px solid CanvasText; }
}
