/* Things that move are spread over four phases, so that they don't all move together. */
.phase-0 { --phase: 0 }
.phase-1 { --phase: 1 }
.phase-2 { --phase: 2 }
.phase-3 { --phase: 3 }

.star, .droplet { fill: #e9f0ff }
.crag { fill: #0a1128; opacity: 0.5 }
.ledge { fill: none; stroke: #6f8fc4; stroke-opacity: 0.3; stroke-width: 1.5; stroke-linejoin: round }
.reeds { fill: none; stroke: #070b1c; stroke-width: 2.5; stroke-linecap: round }
.ripple { fill: none; stroke: #cfe0f8; opacity: 0.12 }

.stream {
  fill: none;
  stroke: #f4f8ff;
  stroke-opacity: 0.6;
  stroke-width: calc(1.2px + var(--phase) * 0.5px);
  stroke-linecap: round;
  stroke-dasharray: 70 26 14 40 110 40;
  stroke-dashoffset: calc(var(--phase) * 83px);
}

.ripple, .mist { transform-box: fill-box; transform-origin: center }

@media (prefers-reduced-motion: no-preference) {
  .star { animation: twinkle 6s calc(var(--phase) * -1.5s) ease-in-out infinite }
  .stream { animation: fall calc(2.6s + var(--phase) * 0.4s) linear infinite }
  .ripple { animation: spread 10s calc(var(--phase) * -2.5s) ease-out infinite }
  .mist { animation: breathe 8s calc(var(--phase) * -2s) ease-in-out infinite }
  .droplet { animation: drift 4s calc(var(--phase) * -1s) ease-out infinite }
}

@keyframes twinkle { 50% { opacity: 0.25 } }
@keyframes fall { to { stroke-dashoffset: calc(var(--phase) * 83px - 300px) } }
@keyframes spread { from { transform: scale(0.25); opacity: 0.5 } to { opacity: 0 } }
@keyframes breathe { 50% { transform: scale(1.12); opacity: 0.75 } }
@keyframes drift { from { opacity: 0.9 } to { transform: translateY(-46px); opacity: 0 } }
