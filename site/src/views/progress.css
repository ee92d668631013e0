.progress {
  position: absolute;
  inset: auto 0 0;
  padding: 1.4rem 2.2rem 0.8rem 1.3rem;
  background: linear-gradient(transparent, #0a1024e6 1.8rem, var(--night));
  font-size: 0.88rem;
  color: var(--dim);
}

h2 { margin: 0; font-size: 1.05rem; color: var(--moonlight) }
h2 span { margin-left: 0.3rem; color: var(--gold) }
p { margin: 0; line-height: 1.3 }
.next { color: var(--moonlight) }

/* Narrow: the caption comes after the picture, and no longer lies over it. */
@media (max-width: 1020px) {
  .progress { position: relative; inset: auto; margin-top: -1.6rem; padding: 1rem; text-align: center }
}
