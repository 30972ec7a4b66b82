.editor { --key-height: 4.2rem; --paper-height: 15rem; width: 52rem; max-width: calc(100vw - 1rem); }

.top { display: flex; align-items: center; gap: 0.25rem; }
.top input { flex: 0 1 20rem; min-width: 0; margin-right: auto; color: var(--ink); font: 700 1.3rem var(--font-heading); }

/* Its words change with the cursor, and mustn't move the buttons beside it. */
.cursor-status { flex: 1 0 12rem; margin: 0; font-weight: 600; }
.outlook { flex: 1 1 6rem; }
.help { font-size: 0.8rem; }
