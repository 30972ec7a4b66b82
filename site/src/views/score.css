.bar-line { position: absolute; inset-block: 0; margin-left: -1px; border-left: 2px solid #ffffff5c; }

.underlines { position: relative; height: 3.5rem; margin: 0.6rem 0 0 1.1rem; padding: 0; list-style: none; }

/* Neighboring fragments share a note, so they take turns between two lanes. */
.underlines li { position: absolute; top: 0; padding: 0 2px; margin: 0; transition: left 0.3s, width 0.3s; }
.underlines li:nth-child(even) { top: 1.8rem; }
.underlines li::before { content: ""; display: block; height: 5px; border-radius: 3px; background: var(--ink); }

.underline {
  display: flex;
  justify-content: center;
  align-items: baseline;
  gap: 0.3em;
  width: 100%;
  min-height: 0;
  padding: 0.1rem 0;
  color: var(--ink);
  font-size: 0.78rem;
  white-space: nowrap;
}

.underline span { overflow: hidden; text-overflow: ellipsis; }
.underline small { color: var(--muted-foreground); font-size: 0.7rem; }

.legend { display: flex; flex-wrap: wrap; gap: 0.1rem 1rem; margin: 0.4rem 0 0.4rem 1.1rem; padding: 0; list-style: none; }
.legend li { display: flex; align-items: center; gap: 0.4rem; margin: 0; color: var(--ink); font-size: 0.8rem; overflow-wrap: anywhere; }
.legend li::before { content: ""; flex: none; width: 0.6rem; height: 0.6rem; border-radius: 50%; background: var(--ink); }

/* With no tune it only keeps its place, so that the controls below it stay where they are. */
:global(.stumped) ~ .legend { visibility: hidden; }

@media (forced-colors: active) {
  .underlines li::before, .legend li::before { forced-color-adjust: none; outline: 1px solid CanvasText; }
}
