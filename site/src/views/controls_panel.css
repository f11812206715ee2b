.controls { display: grid; align-content: space-between; padding: 0.35rem; }

.knob {
  --track: color-mix(in srgb, var(--tint) 35%, var(--panel));
  display: grid;
  gap: 0.3rem;
  padding: 0.65rem 0.75rem;
  border-radius: 0.5rem;
}

.knob-lid { --tint: var(--warm); }
.knob-plate { --tint: var(--cold); }
.knob-supply { --tint: var(--alcohol); }
.knob-voltage { --tint: var(--field); }

.advised {
  background: color-mix(in srgb, var(--faded) 9%, transparent);
  box-shadow: inset 0 0 0 1px color-mix(in srgb, var(--faded) 45%, transparent);
}

.heading { position: relative; display: flex; align-items: baseline; justify-content: space-between; }
.heading label { font-weight: 600; white-space: nowrap; }
.setting { font-weight: 600; font-variant-numeric: tabular-nums; color: var(--tint); white-space: nowrap; }

/* The advice sits on the knob's border, so that no slider moves while it's being dragged. */
.advice {
  position: absolute;
  inset: -1.15rem 0 auto auto;
  padding: 0 0.5rem;
  border-radius: 1rem;
  background: var(--faded);
  color: #241700;
  font-size: 0.7rem;
  font-weight: 700;
  line-height: 1rem;
}

input { width: 100%; height: 1.6rem; margin: 0; appearance: none; background: none; cursor: pointer; }
input:disabled { cursor: default; }

/* A browser drops a whole rule if it doesn't know one of its selectors, so each gets its own. */
input::-webkit-slider-runnable-track { height: 6px; border-radius: 3px; background: var(--track); }
input::-moz-range-track { height: 6px; border-radius: 3px; background: var(--track); }
input::-moz-range-progress { background: none; }

input::-webkit-slider-thumb {
  appearance: none;
  width: 20px;
  height: 20px;
  margin-top: -7px;
  border: 3px solid var(--panel);
  border-image: none;
  border-radius: 50%;
  background: var(--tint);
  box-shadow: 0 0 0 1px var(--tint);
}

input::-moz-range-thumb { border: 3px solid var(--panel); border-radius: 50%; background: var(--tint); }

.actual, .gauge, .ice small { margin: 0; font-size: 0.8rem; color: var(--muted-foreground); }
.gauge { display: grid; grid-template-columns: 4rem 1fr 4rem; align-items: center; gap: 0.4rem; }
.amount { text-align: end; font-variant-numeric: tabular-nums; color: var(--foreground); }
.bar { height: 4px; border-radius: 2px; background: var(--line); }
.bar span { display: block; height: 100%; border-radius: inherit; background: var(--tint); opacity: 0.7; }
.ice { display: flex; align-items: center; gap: 0.6rem; }

/* On a phone the knobs go two abreast, to stay near the picture that they change. */
@media (max-width: 46rem) {
  .controls { grid-template-columns: repeat(2, minmax(0, 1fr)); }
  .knob { align-content: start; padding-inline: 0.6rem; }
  .heading { flex-direction: column; }
  .gauge { grid-template-columns: auto 1fr auto; }
  .ice { flex-wrap: wrap; gap: 0.2rem 0.6rem; }
}

/* A contrast theme drops shadows, and any background that isn't one of its own colors. */
@media (forced-colors: active) {
  .knob { --track: CanvasText; }
  .advised { outline: 2px solid Highlight; }
  .bar { height: 8px; border: 1px solid; }
  .bar span { border-radius: 0; background: CanvasText; opacity: 1; }
}
