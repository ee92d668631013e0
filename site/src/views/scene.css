.scene { display: block; width: 100%; height: 100% }
.walker { fill: #070b1c }

.moonbow {
  fill: none;
  stroke-width: 6.4;
  opacity: 0.58;
  filter: blur(3px);
  mask: linear-gradient(#000 62%, transparent 70%) view-box;
  transition: opacity 2s;
}

.moonbow.whole { opacity: 0.68 }
.unearned { opacity: 0.1 }

@media (prefers-reduced-motion: no-preference) {
  .band { transition: stroke-dasharray 2.4s ease-in-out }
}
