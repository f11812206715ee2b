.spell { color: var(--look); font-weight: 600; }
