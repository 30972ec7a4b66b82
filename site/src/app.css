.masthead {
  position: relative;
  height: 15rem;
  overflow: clip;
  background: linear-gradient(#1b1945, #45337a 50%, #b0607f 82%, #e8966f);
}

hgroup { position: relative; z-index: 1; max-width: 80rem; margin: 0 auto; padding: 1.4rem 1.5rem 0; pointer-events: none; }
h1 { color: #fff3d9; font-size: clamp(1.7rem, 4vw, 2.5rem); line-height: 1.1; }
hgroup p { color: #d9d4f5; font-size: 1rem; }

.house-rules ul { max-width: 48rem; margin: 0.6rem 0 0; padding-left: 1.1rem; color: var(--haze); font-size: 0.85rem; line-height: 1.35; }
.house-rules li { margin: 0 0 0.3rem; }
.house-rules b { color: var(--foreground); }

@media (max-width: 60rem) {
  .masthead { height: 16.5rem; }
  hgroup { padding: 1rem 1rem 0; }
}
