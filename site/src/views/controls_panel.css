.controls { display: grid; align-content: space-between; padding: 0.35rem; }

.knob { display: grid; gap: 0.3rem; padding: 0.65rem 0.75rem; border-radius: 0.5rem; }
.knob-lid { --tint: var(--warm); }
.knob-plate { --tint: var(--cold); }
.knob-supply { --tint: var(--alcohol); }
.knob-voltage { --tint: var(--field); }

.advised {
  background: color-mix(in srgb, var(--faded) 9%, transparent);
  box-shadow: inset 0 0 0 1px color-mix(in srgb, var(--faded) 45%, transparent);
}

.heading { position: relative; display: flex; align-items: baseline; justify-content: space-between; }
.heading label { font-weight: 600; white-space: nowrap; }
.setting { font-weight: 600; font-variant-numeric: tabular-nums; color: var(--tint); white-space: nowrap; }

/* The advice sits on the knob's border, so that no slider moves while it's being dragged. */
.advice {
  position: absolute;
  inset: -1.15rem 0 auto auto;
  padding: 0 0.5rem;
  border-radius: 1rem;
  background: var(--faded);
  color: #241700;
  font-size: 0.7rem;
  font-weight: 700;
  line-height: 1rem;
}

input { width: 100%; margin: 0; --primary: var(--tint); --primary-text: var(--tint); accent-color: var(--tint); }

.actual, .gauge, .ice small { margin: 0; font-size: 0.8rem; color: var(--muted-foreground); }
.gauge { display: grid; grid-template-columns: 4rem 1fr 4rem; align-items: center; gap: 0.4rem; }
.amount { text-align: end; font-variant-numeric: tabular-nums; color: var(--foreground); }
.bar { height: 4px; border-radius: 2px; background: var(--line); }
.bar span { display: block; height: 100%; border-radius: inherit; background: var(--tint); opacity: 0.7; }
.ice { display: flex; align-items: center; gap: 0.6rem; }
