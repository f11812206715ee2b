.time-bar { display: flex; flex-wrap: wrap; align-items: center; gap: 0.5rem; }

.clock {
  margin: 0 0.4rem 0 0;
  font: 500 1.5rem/1 var(--font-figures);
}

.clock small { font: 0.8rem var(--font-sans); color: var(--muted-foreground); }
