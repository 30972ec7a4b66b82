.visit { display: grid; grid-template-columns: 3rem minmax(0, 1fr); gap: 0 0.6rem; padding: 0.4rem 0.6rem 0.75rem; }
.visit > svg { grid-row: span 2; align-self: end; fill: none; stroke-linecap: round; stroke-linejoin: round; }
.visit header { flex-wrap: nowrap; gap: 0; margin-bottom: 0.25rem; }

.who { overflow: hidden; font-size: 0.85rem; text-overflow: ellipsis; white-space: nowrap; }
.who b { color: var(--brass); }
