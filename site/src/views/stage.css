.stage { display: flex; flex-direction: column; outline: none; }
.tally { margin: 0; color: var(--muted-foreground); font-size: 0.85rem; }
.parade { min-width: 10rem; }

/* The heading changes with each visitor, and mustn't move the buttons when it does. */
hgroup { flex: 1 1 20rem; }
@media (max-width: 26rem) { .tally { min-height: 2lh; } }

footer { display: flex; flex-wrap: wrap; align-items: center; gap: 0.5rem; margin-top: auto; padding-top: 0.25rem; }
footer label { display: flex; align-items: center; gap: 0.5rem; margin-left: auto; color: var(--muted-foreground); }
footer input { width: 6.5rem; }
footer select { width: auto; }
