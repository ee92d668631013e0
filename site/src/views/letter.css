.letter { display: contents }
.slip :global(.verse) { line-height: 2.5rem }

ul { margin: 0 0 0.3rem; padding: 0; list-style: none }
li { margin: 0 }

.their-image {
  display: flex;
  align-items: center;
  gap: 0.45rem;
  width: 100%;
  padding: 0.1rem 0.2rem;
  border-radius: var(--radius);
  font: inherit;
  cursor: pointer;
}

.their-image:hover { background: var(--dusk) }
.their-image :global(.drawing) { width: 1.45rem; height: 1.45rem; stroke-width: 2.4; color: var(--gold) }
.gloss { flex: 1 }
.gloss b { margin-right: 0.2rem; font-weight: 400; color: var(--moonlight) }

.stance { padding: 0 0.5rem; border: 1px solid var(--haze); border-radius: 1rem; font-size: 0.8rem }
.stance.taken { border-color: var(--gold); color: var(--gold) }

.margin em { color: var(--gold) }
.margin .link { font: inherit }

/* The paper is drawn out from under the stone, and then its lines come up one at a time. */
@media (prefers-reduced-motion: no-preference) {
  .slip { animation: unfold 0.7s ease-out }
  .slip :global(.verse p) { animation: appear 0.8s 0.3s backwards }
  .slip :global(.verse p:nth-child(2)) { animation-delay: 0.8s }
  .slip :global(.verse p:nth-child(3)) { animation-delay: 1.3s }
}

@keyframes unfold { from { opacity: 0; translate: -3rem 1.5rem; rotate: -5deg } }
@keyframes appear { from { opacity: 0; filter: blur(3px) } }
