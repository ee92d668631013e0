.progress { position: absolute; inset: auto 2.6rem 0.8rem 1.3rem; font-size: 0.88rem; color: var(--dim) }
h2 { margin: 0; font-size: 1.05rem; color: var(--moonlight) }
h2 span { margin-left: 0.3rem; color: var(--gold) }
p { margin: 0; line-height: 1.3 }
.next { color: var(--moonlight) }

@media (max-width: 1020px) {
  .progress { position: relative; inset: auto; margin: -1.6rem 1rem 1.2rem; text-align: center }
}
