.chamber {
  display: grid;
  grid-template-rows: auto 1fr;
  background: radial-gradient(ellipse at 50% 60%, #0b1622, #04070b 75%);
}

/* The canvas is out of the flow, so that its own size in pixels never moves the layout. */
.glass { position: relative; min-height: min(28rem, 62vw, 54vh); }
canvas { position: absolute; inset: 0; width: 100%; height: 100%; }

.options {
  order: -1;
  display: flex;
  flex-wrap: wrap;
  align-items: center;
  justify-content: space-between;
  gap: 0.4rem;
  padding: 0.6rem 0.75rem 0;
}

label { font-size: 0.8rem; color: var(--muted-foreground); }

/* A contrast theme replaces the background, but not the pale trails that are painted on it. */
@media (forced-colors: active) {
  .options { padding-bottom: 0.6rem; }
  canvas { forced-color-adjust: none; background: var(--room); }
}
