:global(.ringing) .arm { animation: press 1.2s ease-out; }

@keyframes press { 10%, 55% { rotate: -112deg; scale: 1 1.2; } }
