.manuscript { border-radius: 6px; background: var(--night); cursor: pointer; outline-offset: 2px; touch-action: manipulation; user-select: none; }
.manuscript:focus-visible { outline: 1px solid var(--haze); }

/* The browser scrolls under a finger, except within a fingertip of a note. */
.grips { position: absolute; inset: 0; overflow: clip; }
.grips span { position: absolute; bottom: calc(var(--pitch) * 100% / 12); height: calc(100% / 12); }
.grips span::before { content: ""; position: absolute; inset: calc(-1 * var(--fingertip)); }
.grips span, .written { touch-action: none; }

.cursor { position: absolute; inset-block: 0; border: 1px dashed var(--ink); border-radius: 6px; background: #ffffff0d; }
.lifted { opacity: 0.3; }
.manuscript .held { transition: none; }
