h2 { margin: 0 0 0.6rem; font-size: 1rem; color: var(--dim) }

ul {
  display: grid;
  grid-template-columns: repeat(auto-fill, minmax(12rem, 1fr));
  gap: 0.6rem;
  margin: 0;
  padding: 0;
  list-style: none;
}

li { display: grid; margin: 0 }

li button {
  display: grid;
  justify-content: start;
  gap: 0;
  padding: 0.5rem 0.6rem 0.5rem 1.4rem;
  border-radius: 2px 6px 6px 2px;
  background: linear-gradient(var(--gold) 0 0) 0.7rem 0 / 1px 100% no-repeat, #1f3361;
  font-size: 0.92rem;
  cursor: pointer;
}

li button:hover { background-color: #2a4380 }
small { font-style: italic; color: var(--dim) }

.bookcase { width: min(42rem, 100vw - 1rem); max-width: none; padding: 0 1.2rem 1.2rem; scroll-padding-top: 4.5rem }

/* However long the shelf is, the way back stays in sight. */
nav { position: sticky; top: 0; margin: 0; padding-block: 1rem 0.8rem; background: var(--popover) }
nav button { font-weight: 400 }
