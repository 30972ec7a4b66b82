.paper {
  position: relative;
  display: grid;
  grid-template-rows: repeat(12, minmax(0, 1fr));
  height: var(--paper-height, 12.25rem);
  margin-left: 1.1rem;
}

.rule { position: relative; }
.rule::after { content: ""; position: absolute; inset: 50% 0 auto; border-top: 1px solid #ffffff0f; }
.rule.home::after { border-color: #ffffff30; }

.rule span {
  position: absolute;
  top: 50%;
  left: -1.1rem;
  translate: 0 -50%;
  color: var(--muted-foreground);
  font-size: 0.65rem;
}

.bar {
  position: absolute;
  bottom: calc(var(--pitch) * 100% / 12);
  height: calc(100% / 12);
  container-type: size;
  transition: 0.3s ease;
  transition-property: left, width, bottom, opacity;
}

/* A note where two fragments meet has half of each one's color. */
.bar b {
  position: absolute;
  inset: -1px 1px;
  display: grid;
  place-content: center;
  border-radius: 1rem;
  background: linear-gradient(105deg, var(--ink) 50%, var(--next-ink, var(--ink)) 50%);
  color: var(--night);
  font-size: 0.75rem;
  transition: 0.5s ease-out;
  transition-property: scale, box-shadow;
}

.bar.lit { z-index: 1; }

.bar.lit b {
  scale: 1.1;
  box-shadow: 0 0 0 2px #fff, 0 0 1.2rem 0.2rem var(--ink);
  transition-duration: 0.04s;
}

.pin { position: absolute; bottom: 100%; left: 50%; translate: -50% -1px; color: #fff; fill: #fff; }

@container (height < 12px) or (width < 11px) {
  .bar b { font-size: 0; }
}

/* A note keeps its jingle's ink, and an edge in the text's color sets it off from any background. */
@media (forced-colors: active) {
  .rule:not(.home)::after { opacity: 0.35; }
  .bar b { forced-color-adjust: none; box-shadow: 0 0 0 1px CanvasText; }
  .bar.lit b { box-shadow: 0 0 0 1px Canvas, 0 0 0 4px CanvasText; }
  .pin { color: CanvasText; fill: CanvasText; }
}
