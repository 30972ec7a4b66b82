.stage { display: flex; flex-direction: column; outline: none; }
.tally { margin: 0; color: var(--muted-foreground); font-size: 0.85rem; }
.parade { min-width: 10rem; }

/* These words change with each visitor and each heart, and mustn't move any button when they do. */
hgroup { flex: 1 1 20rem; container-type: inline-size; }
@container (max-width: 30rem) { .tally { min-height: 2lh; } }

footer { display: flex; flex-wrap: wrap; align-items: center; gap: 0.5rem; margin-top: auto; padding-top: 0.25rem; }
footer label { display: flex; align-items: center; gap: 0.5rem; margin-left: auto; color: var(--muted-foreground); }
footer input { width: 6.5rem; }
footer select { width: auto; }
