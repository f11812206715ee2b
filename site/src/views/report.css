.report { display: grid; gap: 0.9rem; }
h2 { margin: 0 0 0.2rem; font: 400 1.55rem/1.2 var(--font-title); letter-spacing: 0; outline: none; }
h3 { margin: 0; font-size: 0.95rem; }
p { margin: 0; color: var(--muted-foreground); }
.flawless { color: var(--sensitive); }

dl { display: grid; grid-template-columns: repeat(3, 1fr); gap: 0.5rem; margin: 0; }
dl > div { padding: 0.6rem 0.7rem; border-radius: 0.5rem; background: var(--room); }
dt, dd small { display: block; font-size: 0.75rem; font-weight: 400; color: var(--muted-foreground); }
dd { margin: 0; font-size: 1.6rem; font-weight: 600; line-height: 1.2; }
.yours { color: var(--sensitive); }
.uncorrected { color: var(--faded); }

ul { display: grid; gap: 0.5rem; margin: -0.4rem 0 0; padding: 0; list-style: none; }
li { display: grid; grid-template-columns: 1fr auto; gap: 0.15rem 1rem; margin: 0; font-size: 0.87rem; }
.share { grid-column: 1 / -1; min-width: 2px; height: 4px; border-radius: 2px; background: var(--look); }

footer { display: flex; flex-wrap: wrap; justify-content: end; gap: 0.5rem; }

@media (forced-colors: active) {
  .share { background: CanvasText; }
}
