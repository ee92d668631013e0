.scene { display: block; width: 100%; height: 100% }
.walker { fill: #070b1c }

.moonbow {
  fill: none;
  stroke-width: 6.4;
  opacity: 0.58;
  filter: blur(3px);
  mask: linear-gradient(#000 62%, transparent 70%) view-box;
  transition: opacity 2s;
}

.moonbow.whole { opacity: 0.68 }
.unearned { opacity: 0.1 }

.spirit path { fill: none; stroke: var(--gold); stroke-width: 1.7; stroke-linecap: round; stroke-linejoin: round }
.spirit text { fill: #f6e4b8; font-size: 17px; font-style: italic; text-anchor: middle }

@keyframes appear { from { opacity: 0 } }
@keyframes arrive { from { opacity: 0; translate: 70px 0 } }

@media (prefers-reduced-motion: no-preference) {
  .spirit { animation: appear 2.4s }
  .arriving { animation: arrive 3s ease-out }
  .band { transition: stroke-dasharray 2.4s ease-in-out }
}
