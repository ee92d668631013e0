/* site/style.css lists the layouts, and the queries that must change together. */

.evening { display: flex; flex-direction: column; gap: 0.8rem; min-width: 0 }

/* Wide: the desk hangs from a fixed height, so that it stays still while its notes grow and shrink. */
@media (min-width: 1021px) {
  .evening { min-height: calc(100dvh - 2.2rem); padding-top: max(0px, 50dvh - 24rem) }
}

header { display: flex; flex-wrap: wrap; align-items: start; justify-content: space-between; gap: 0.5rem 1rem }
h1 { font-size: 1.7rem; line-height: 1.15; outline: none }
header button { font-weight: 400 }
hgroup p { margin: 0; font-style: italic; color: var(--dim) }

/* Each paper has its notes beneath it, and the two papers are side by side if there is room. */
.papers {
  display: grid;
  grid-auto-flow: column;
  grid-template: auto minmax(8.2rem, auto) / minmax(0, 1fr) minmax(0, 1.12fr);
  gap: 0.7rem 1.3rem;
}

/* The button that leaves a poem stays in sight. */
footer {
  position: sticky;
  bottom: 0;
  display: flex;
  flex-wrap: wrap;
  align-items: center;
  justify-content: space-between;
  gap: 0.6rem;
  padding-block: 0.5rem;
  margin-block: -0.5rem;
  background: var(--night);
}

/* Narrow: it is pinned only once the draft is ready to leave. */
@media (max-width: 1020px) {
  footer:has(.primary:disabled) { position: static }
}

footer .ghost { font-weight: 400; color: var(--dim) }
footer .primary { padding: 0.6rem 1.3rem; font-size: 1.05rem }

/* Phone: the two poems are stacked. */
@media (max-width: 720px), (max-width: 1020px) and (max-height: 500px) {
  .papers { display: contents }
}
