.book {
  width: min(54rem, 100vw - 1rem);
  max-width: none;
  padding: 0.5rem;
  border: 0;
  background: none;
  box-shadow: none;
  color: var(--moonlight);
}

.book::backdrop { background: #050816e6; backdrop-filter: blur(6px) }

.pages { display: grid; min-height: min(31rem, 100dvh - 8rem); margin: 0; outline: none }
nav { display: flex; flex-wrap: wrap; align-items: center; gap: 0.4rem; margin-top: 0.9rem }
nav button { font-weight: 400 }

/* The cover is indigo cloth, stitched down its spine. */
.cover {
  display: grid;
  align-content: space-between;
  justify-self: center;
  width: min(24rem, 100%);
  padding: 2.4rem 2rem 1.8rem 4rem;
  border-radius: 2px 8px 8px 2px;
  background:
    linear-gradient(var(--gold) 0 0) 1.9rem 0 / 1.5px 100% no-repeat,
    linear-gradient(transparent calc(50% - 1px), var(--gold) 0 calc(50% + 1px), transparent 0) 0 0 / 1.9rem 25% repeat-y,
    repeating-linear-gradient(45deg, #fff1 0 1px, transparent 1px 4px),
    #1f3361;
  box-shadow: 3px 3px 0 #d9cfb4;
}

.label {
  padding: 1.8rem 1.2rem;
  outline: 1px solid #26263766;
  outline-offset: -7px;
  background: var(--paper);
  color: var(--ink);
  text-align: center;
}

.label h2 { margin: 0 0 1rem; font-size: 1.9rem; line-height: 1.15; text-wrap: balance }
.label p { margin: 0; font-style: italic; color: var(--faded-ink) }
.emblems { display: flex; flex-wrap: wrap; justify-content: center; gap: 0.7rem; color: var(--gold) }

.spread {
  display: grid;
  grid-template-columns: 1fr 1fr;
  border: 7px solid #1f3361;
  border-radius: 6px;
  background: linear-gradient(to right, transparent 44%, #0002 50%, #fff4 50.2%, transparent 55%), var(--paper);
  color: var(--ink);
}

.page { display: flex; flex-direction: column; gap: 0.7rem; min-width: 0; padding: 1.6rem 2rem 1.2rem }
.page p { margin: 0 }

.page h2, .folio {
  margin: 0;
  font-size: 0.74rem;
  letter-spacing: 0.14em;
  text-transform: uppercase;
  color: var(--faded-ink);
}

.poem { display: grid; grid-template-rows: 3.4rem 1fr 3.4rem }
.poem :global(.verse) { grid-row: 2; place-self: center }
.poem footer { display: grid; grid-row: 3; align-content: end; gap: 0.3rem; text-align: center }
.footnote, .blank { font-size: 0.88rem; font-style: italic; color: var(--faded-ink) }
.page .blank { margin: auto }
.marked { background: radial-gradient(closest-side, #f0cf7a88, transparent) }
.afterword p { line-height: 1.55 }
.afterword h2 { margin-bottom: 1.4rem }

.continued { padding-top: 3.2rem }
.definition { display: flex; gap: 0.9rem; color: var(--image-ink) }
.definition h3 { margin: 0; font-size: 1.15rem; line-height: 1.2 }
.definition p { font-size: 0.95rem; color: var(--ink) }
.definition q { display: block; font-size: 0.88rem; line-height: 1.25; color: var(--faded-ink) }
.definition i { color: var(--seal) }
.definition .former, .former i { font-size: 0.85rem; color: var(--faded-ink) }
.definition button, .lessons button { font: inherit; color: inherit }

.lessons p { font-size: 0.95rem; line-height: 1.3 }

@media (prefers-reduced-motion: no-preference) {
  .page > * { animation: appear 0.5s }
}

@keyframes appear { from { opacity: 0 } }

/* Where the book has to scroll, its buttons stay in sight, and what is scrolled to clears them. */
@media (max-width: 720px), (max-height: 600px) {
  .book { scroll-padding-bottom: 5.5rem }
  nav { position: sticky; bottom: -0.5rem; gap: 0.2rem; margin: 0; padding-block: 0.6rem; background: var(--night) }
}

/* On a phone, the two pages of a spread are one above the other. */
@media (max-width: 720px) {
  .spread { grid-template-columns: 1fr; background: var(--paper) }
  .page { padding: 1rem }
  nav .ghost { padding-inline: 0.5rem }
  .poem { grid-template-rows: auto 1fr auto; border-bottom: 1px solid #0002 }

  /* The glossary runs on as one list, and any spare room comes after it. */
  .spread:has(.continued) { align-content: start }
  .page:has(+ .continued) { padding-bottom: 0.7rem }
  .continued { padding-top: 0 }
}
