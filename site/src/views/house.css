.leaf { transform-origin: 1089px 157px; }
.swinging { animation: swing 1.9s ease-in-out; }
.sign text { fill: var(--night); font: italic 700 13px var(--font-heading); text-anchor: middle; }

.push { cursor: pointer; }
.halo { fill: #ffd98a; opacity: 0; transition: opacity 0.3s; }
.push:hover .halo, .pressed .halo { opacity: 0.35; }

.chime { fill: #b98f4e; transition: rotate 0.9s cubic-bezier(0.3, 2.4, 0.5, 0.8), fill 0.9s, filter 0.9s; }
.chime.struck { rotate: -3deg; fill: var(--ink); filter: drop-shadow(0 0 6px var(--ink)) brightness(1.2); transition-duration: 0.05s; }

@keyframes swing { 25%, 78% { transform: scaleX(0.12); } }
