.keyboard { display: grid; grid-template-columns: repeat(12, minmax(0, 1fr)); align-items: center; gap: 3px; }

button {
  --color: var(--ink, var(--brass));
  display: grid;
  place-content: center;
  min-width: 0;
  min-height: 0;
  height: calc(var(--key-height, 2.3rem) * (1 - var(--pitch) * 0.026));
  padding: 0;
  border-radius: 6px;
  background: #45437a;
  font-size: 0.8rem;
  font-weight: 600;
  transition: background 0.15s;
}

button.dead-end { background: none; box-shadow: inset 0 0 0 1px var(--edge); color: #8886ab; font-weight: 400; }
button.chosen.dead-end { box-shadow: inset 0 0 0 1px var(--color); color: var(--color); }
button:hover:enabled { box-shadow: inset 0 0 0 2px var(--color); }
button.chosen:not(.dead-end), button:active:enabled { background: var(--color); color: var(--night); }
button:disabled { opacity: 0.45; }

/* An ordinary key is solid, a hollow one is only an edge, and a chosen one has a thick edge. */
@media (forced-colors: active) {
  button { forced-color-adjust: none; border: 1px solid ButtonText; outline-color: Highlight; background: ButtonText; color: ButtonFace; }
  button.dead-end, button.chosen.dead-end { box-shadow: none; color: CanvasText; }
  button.chosen { border: 4px double CanvasText; }
  button.chosen.dead-end { border-style: solid; }
}
