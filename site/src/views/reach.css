/* The browser scrolls under a finger, except in these boxes. They have to agree with `gap_to`. */
.grips { position: absolute; inset: 0; overflow: clip; }
.grips span { position: absolute; bottom: calc(var(--pitch) * 100% / 12); height: calc(100% / 12); touch-action: none; }
.grips span::before { content: ""; position: absolute; inset: calc(-1 * var(--fingertip)); }
