.visit { display: grid; grid-template-columns: 3rem minmax(0, 1fr); gap: 0 0.6rem; padding: 0.4rem 0.6rem 0.75rem; }
.visit > svg { grid-row: span 2; align-self: end; fill: none; stroke-linecap: round; stroke-linejoin: round; }
.visit header { flex-wrap: nowrap; gap: 0; margin-bottom: 0.25rem; }

.who { font-size: 0.85rem; line-height: 1.1; }
.who b { color: var(--brass); }

.visit :global([aria-pressed="true"]) { color: #ff8a8a; }
.visit :global([aria-pressed="true"] svg) { fill: currentColor; }

.regulars { display: flex; flex-wrap: wrap; align-items: center; gap: 0.35rem 0.5rem; min-height: 2.25rem; margin: 0 0 0.6rem; outline: none; color: var(--muted-foreground); }
.regular { display: flex; align-items: center; padding-left: 0.75rem; border-radius: var(--radius); background: var(--panel); color: var(--foreground); }
