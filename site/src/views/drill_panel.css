.drill {
  display: grid;
  grid-template-columns: minmax(0, 1fr) auto;
  align-items: start;
  gap: 0.4rem 1rem;
  padding: 0.65rem 1rem;
  border-top: 1px solid var(--line);
}

.buttons, .answer { grid-column: 1 / -1; }
.buttons { display: flex; flex-wrap: wrap; gap: 0.35rem; }
.buttons button { flex: auto; }

p { margin: 0; font-size: 0.87rem; color: var(--muted-foreground); }
b { color: var(--foreground); font-weight: 600; }
strong { color: var(--faded); }
.when { margin-inline-end: 0.3rem; font-size: 0.78rem; font-variant-numeric: tabular-nums; }
.outcome span:last-child { color: var(--foreground); }
.outcome span.found { color: var(--mishap); font-weight: 600; }
.score { white-space: nowrap; }
.score b { display: inline-block; min-width: 3ch; text-align: end; font-size: 1.2rem; line-height: 1; font-variant-numeric: tabular-nums; }

/* Each has room for its words, so that no button moves from under the pointer. */
.outcome { min-height: 1lh; }
.answer { min-height: 2lh; }

@media (max-width: 84rem) {
  .answer { min-height: 3lh; }
}

@media (max-width: 46rem) {
  .outcome { min-height: 3lh; }
  .answer { min-height: 5lh; }
}
