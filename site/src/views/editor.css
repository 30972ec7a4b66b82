/* The paper gives way to the rows above and below it, so that it opens in full view. */
.editor {
  --key-height: 4.2rem;
  --paper-height: clamp(9rem, 100dvh - 9.75rem, 15rem);
  --inset: 1.5rem;
  width: 52rem;
  max-width: calc(100vw - 1rem);
  max-height: calc(100dvh - 1rem);
  padding: var(--inset) var(--inset) 0;
  scroll-padding-bottom: 4.25rem;
}

.top { display: flex; align-items: center; gap: 0.25rem; }
.top input { flex: 0 1 20rem; min-width: 0; margin-right: auto; color: var(--ink); font: 700 1.3rem var(--font-heading); }

/* Its words change with the cursor, and mustn't move the buttons beside it. */
.cursor-status { flex: 1 0 12rem; margin: 0; font-weight: 600; }
.help { margin-bottom: 0.5rem; font-size: 0.8rem; }

/* Done stays in view while the rest scrolls under it. */
.bottom { position: sticky; bottom: 0; z-index: 2; flex-wrap: nowrap; margin-inline: calc(-1 * var(--inset)); padding: 0.5rem var(--inset) var(--inset); background: var(--panel); }
.bottom button { flex: none; }
.outlook { flex: 1; min-width: 0; overflow-wrap: anywhere; }

@media (max-width: 30rem), (max-height: 36rem) {
  .editor { --inset: 0.5rem; }
  .top { margin-bottom: 0.5rem; }
  .segmented button { padding-inline: 0.4rem; }
  .bottom { border-top: 1px solid var(--edge); }
  .outlook { font-size: 0.8rem; line-height: 1.1; }
}
