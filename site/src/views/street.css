/* The drawing keeps its size and is cropped from the left, so that the door is always in view. */
.street {
  position: absolute;
  right: max(0px, 50% - 40rem);
  bottom: 0;
  width: 80rem;
  max-width: none;
  overflow: visible;
  fill: none;
  stroke-linecap: round;
  stroke-linejoin: round;
}

.visitor {
  translate: calc(948px - var(--place) * 118px) 228px;
  transition: translate 1.5s ease-in-out, opacity 0.4s 1.1s;
  animation: arrive 1.5s ease-in-out;
}

.visitor.inside { translate: 1048px 222px; opacity: 0; }
.walking { animation: waddle 0.375s 4; }
.ringing .body { animation: sway 0.8s 0.8s ease-in-out infinite; }

@keyframes arrive { from { transform: translateX(-118px); opacity: 0; } }
@keyframes waddle { 25% { rotate: 3deg; translate: 0 -3px; } 50% { translate: 0 0; } 75% { rotate: -3deg; translate: 0 -3px; } }
@keyframes sway { 25% { rotate: -3deg; } 75% { rotate: 3deg; } }

@media (max-width: 60rem) {
  .street { width: 52rem; }
}
