.time-bar { display: flex; flex-wrap: wrap; align-items: center; gap: 0.5rem; }
.skips { display: flex; gap: 0.5rem; }

.clock {
  margin: 0 0.4rem 0 0;
  font-size: 1.5rem;
  line-height: 1;
  font-variant-numeric: tabular-nums;
}

.clock small { font-size: 0.8rem; color: var(--muted-foreground); }

@media (max-width: 46rem) {
  .time-bar { width: 100%; }
  .clock { margin-inline-end: auto; }
  .time-bar > button:not(.icon) { flex: 1 1 40%; }
  .skips, .skips button { flex-grow: 1; }
}
