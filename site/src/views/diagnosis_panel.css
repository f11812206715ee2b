/* There's room for two lines of explanation, so that the picture keeps its size as they change. */
.diagnosis {
  min-height: 5.9rem;
  padding: 0.65rem 1rem;
  border-top: 1px solid color-mix(in srgb, var(--look) 50%, transparent);
  background: color-mix(in srgb, var(--look) 9%, var(--panel));
}

.diagnosis.terse { min-height: 0; }

.verdict { display: flex; flex-wrap: wrap; align-items: center; gap: 0.2rem 0.7rem; }
h2 { margin: 0; font-size: 1.1rem; }
p { margin: 0.3rem 0 0; font-size: 0.93rem; color: var(--muted-foreground); }
strong { color: var(--look); }
.look-sensitive strong { color: var(--faded); }

.condition {
  padding: 0.1rem 0.6rem;
  border-radius: 1rem;
  background: var(--look);
  color: #06121a;
  font-size: 0.78rem;
  font-weight: 700;
}

/* On a phone the sliders are below this, and mustn't jump from under a finger. */
@media (max-width: 46rem) {
  .diagnosis { min-height: 8.5rem; }
  h2 { font-size: 1rem; }
}
