fieldset { display: grid; gap: 0.4rem; }
.start { padding: 0.55rem 0.8rem; border: 1px solid var(--line); border-radius: 0.5rem; cursor: pointer; }
.chosen { border-color: var(--sensitive); }
.start small { display: block; color: var(--muted-foreground); }
