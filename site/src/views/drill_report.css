.drill-report { min-width: 0; font-size: 0.87rem; }
header { display: flex; flex-wrap: wrap; align-items: baseline; justify-content: space-between; gap: 0 1rem; }
h3 { margin: 0; font-size: 1.15rem; }
p { margin: 0; color: var(--muted-foreground); }
