.finale { display: grid; gap: 1.2rem; max-width: 33rem; margin-inline: auto }
h1 { margin: 0; font-size: 2.8rem; font-style: italic; color: var(--gold); outline: none }
p { margin: 0; font-size: 1.08rem; line-height: 1.55 }
small { margin-top: -0.6rem; font-size: 0.9rem; font-style: italic; color: var(--dim) }
footer { display: flex; flex-wrap: wrap; gap: 0.7rem; margin-top: 0.4rem }
footer button { padding: 0.6rem 1.3rem; font-size: 1.05rem }

@media (prefers-reduced-motion: no-preference) {
  p { animation: appear 1.2s 1.8s backwards }
}

@keyframes appear { from { opacity: 0 } }
