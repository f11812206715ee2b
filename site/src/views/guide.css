.guide { font-size: 0.87rem; color: var(--muted-foreground); }
p { margin: 0.5rem 0 0; }
h3 { margin: 0.9rem 0 0; font-size: 0.9rem; color: var(--foreground); }
b { color: var(--foreground); font-weight: 600; }
ul { display: grid; gap: 0.3rem; margin: 0.6rem 0; padding: 0; list-style: none; }
li { display: flex; align-items: center; gap: 0.7rem; margin: 0; }
svg { flex: none; width: 4rem; border-radius: 4px; background: var(--room); }
path { fill: none; stroke: #dcefff; stroke-linecap: round; filter: drop-shadow(0 0 2px #5aa9f0); }
