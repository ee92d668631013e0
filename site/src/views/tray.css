.tray { padding: 0.6rem; border: 1px solid var(--haze); border-radius: 10px; background: #111934 }

/* The ten images make one row, and the feelings and small words make another. */
.tray :global([role="tablist"]) {
  display: grid;
  grid-template-columns: repeat(10, minmax(0, 1fr));
  gap: 3px;
  margin: 0;
  padding: 0 0 0.5rem;
  overflow: visible;
  border: 0;
  border-bottom: 1px solid var(--haze);
  box-shadow: none;
}

.tray :global([role="tab"]) {
  justify-content: center;
  height: auto;
  min-height: 2rem;
  margin: 0;
  padding: 0.25rem 0;
  border: 0;
  border-radius: var(--radius);
  box-shadow: none;
  font-size: 0.88rem;
  font-weight: 400;
  white-space: nowrap;
  color: var(--dim);
}

.tray :global([role="tab"]:not(:has(svg))) {
  margin-top: 0.3rem;
  border-radius: 1rem;
  box-shadow: inset 0 0 0 1px var(--haze);
}

.tray :global([role="tab"]:hover) { background: var(--dusk) }
.tray :global([role="tab"][aria-selected="true"]) { background: var(--haze); color: #fff }
.tray :global([role="tabpanel"]) { margin: 0; padding: 0.6rem 0 0 }

.image { display: grid; justify-items: center; line-height: 1.15 }
.image small { min-height: 1.15em; font-size: 0.8rem; font-style: italic; color: var(--gold) }
.meaningful :global(.drawing) { color: var(--gold) }
.feeling { font-style: italic; color: #f3b3a6 }

.phrases { display: flex; flex-wrap: wrap; gap: 0.35rem }

.phrase {
  gap: 0.45rem;
  height: auto;
  min-height: 2.1rem;
  padding: 0.2rem 0.6rem;
  border: 0;
  border-radius: 2px;
  background: var(--paper);
  font-size: 0.98rem;
  font-weight: 400;
  color: var(--ink);
}

.phrase small { font-size: 0.72rem; color: var(--faded-ink) }
.phrase:hover { background: #fff }
.phrase[aria-disabled="true"] {
  background: none;
  box-shadow: inset 0 0 0 1px var(--haze);
  color: #7784a8;
  opacity: 1;
  cursor: default;
}

.phrase[aria-disabled="true"] small { color: inherit }

/* Whatever takes the focus is scrolled clear of the button that leaves a poem. */
.tray :global(button) { scroll-margin-bottom: 4rem }

.obstacle { min-height: 1.5em; margin: 0.3rem 0 0; font-size: 0.88rem; color: var(--dim) }

/* Smaller type. */
@media (max-width: 1200px) {
  .tray :global([role="tab"]) { font-size: 0.8rem }
}

/* Phone: at 390 by 700, the tabs and all of a subject's phrases fit beneath the draft.
   site/style.css lists the layouts. */
@media (max-width: 720px), (max-width: 1020px) and (max-height: 500px) {
  .tray :global([role="tablist"]) { padding-bottom: 0.3rem }
  .tray :global([role="tabpanel"]) { padding-top: 0.4rem }
  .tray :global([role="tab"]) { min-height: 2.1rem; padding-block: 0.15rem }
  .image :global(.drawing) { width: 1.6rem; height: 1.6rem }
  .phrases { gap: 0.3rem }
  .phrase { gap: 0.3rem; padding-inline: 0.5rem; font-size: 0.92rem }

  /* A full draft takes no more phrases, so they make room for the button that leaves it. */
  .spent .phrase { min-height: 1.6rem; padding-block: 0 }

  /* Whatever takes the focus is scrolled clear of the draft. */
  .tray :global(button) { scroll-margin-top: 10rem }

  /* An upright phone has five tabs to a row. Sideways, it has the width for ten, and needs the height. */
  @media (min-height: 501px), (max-width: 539px) {
    .tray :global([role="tablist"]) { grid-template-columns: repeat(5, minmax(0, 1fr)) }
  }
}
