p { margin: 0; }
.figure { line-height: 2.5rem; height: 2.5rem; color: var(--muted-foreground); }
.figure b { font-size: 2.1rem; line-height: 1; font-weight: 600; font-variant-numeric: tabular-nums; color: var(--sensitive); }
.missing { font-size: 1.25rem; color: var(--foreground); }
.range { font-size: 0.8rem; color: var(--muted-foreground); }

dl { display: grid; gap: 0.15rem; margin: 0.6rem 0 0; padding-top: 0.6rem; border-top: 1px solid var(--line); }
dl div { display: flex; justify-content: space-between; gap: 1rem; font-size: 0.85rem; }
dt { color: var(--muted-foreground); font-weight: 400; }
dd { margin: 0; font-variant-numeric: tabular-nums; white-space: nowrap; }
