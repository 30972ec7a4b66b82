.portrait { fill: none; stroke-linecap: round; stroke-linejoin: round; }

.visit { display: grid; grid-template-columns: 3rem minmax(0, 1fr); gap: 0 0.6rem; padding: 0.4rem 0.6rem 0.75rem; }
.visit > svg { grid-row: span 2; align-self: end; }
.visit header { flex-wrap: nowrap; gap: 0; margin-bottom: 0.25rem; }

.who { font-size: 0.85rem; line-height: 1.1; }
.who b { color: var(--brass); }

.visit :global([aria-pressed="true"]) { color: #ff8a8a; }
.visit :global([aria-pressed="true"] svg) { fill: currentColor; }

/* Its places have a fixed size, whatever is in them. */
.regulars {
  display: grid;
  grid-template-columns: repeat(auto-fill, minmax(min(10.5rem, 45%), 1fr));
  grid-auto-rows: 2.75rem;
  align-items: center;
  gap: 0.35rem;
  margin: 0 0 0.6rem;
  outline: none;
  color: var(--muted-foreground);
  font-size: 0.85rem;
  line-height: 1.05;
}

.regular, .vacant { display: flex; align-items: center; height: 100%; min-height: 0; padding: 0 0.15rem 0 0.5rem; border-radius: var(--radius); }
.regular { justify-content: space-between; background: var(--panel); color: var(--foreground); }
.regular :global(button) { flex: none; }
.regular small { font-size: 0.7rem; }
.vacant { border: 1px dashed var(--edge); outline: none; }
.vacant svg { height: 2rem; opacity: 0.3; }

@media (forced-colors: active) {
  .regular { outline: 1px solid CanvasText; }
}
