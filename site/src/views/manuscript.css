.manuscript { border-radius: 6px; background: var(--night); cursor: pointer; outline-offset: 2px; touch-action: manipulation; user-select: none; }
.manuscript:focus-visible { outline: 1px solid var(--haze); }

/* A note is drawn over its grip, so it has to keep a finger from scrolling too. */
.written { touch-action: none; }

.cursor { position: absolute; inset-block: 0; border: 1px dashed var(--ink); border-radius: 6px; background: #ffffff0d; }
.lifted { opacity: 0.3; }
.manuscript .held { transition: none; }
