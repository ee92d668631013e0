.letter { display: contents }
.slip { rotate: -0.6deg }
.slip :global(.verse) { line-height: 2.5rem }

/* The paper is drawn out from under the stone, and then its lines come up one at a time. */
@media (prefers-reduced-motion: no-preference) {
  .slip { animation: unfold 0.7s ease-out }
  .slip :global(.verse p) { animation: appear 0.8s 0.3s backwards }
  .slip :global(.verse p:nth-child(2)) { animation-delay: 0.8s }
  .slip :global(.verse p:nth-child(3)) { animation-delay: 1.3s }
}

@keyframes unfold { from { opacity: 0; translate: -3rem 1.5rem; rotate: -5deg } }
@keyframes appear { from { opacity: 0; filter: blur(3px) } }
