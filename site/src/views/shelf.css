h2 { margin: 0 0 0.6rem; font-size: 1rem; color: var(--dim) }

ul {
  display: grid;
  grid-template-columns: repeat(auto-fill, minmax(12rem, 1fr));
  gap: 0.6rem;
  margin: 0;
  padding: 0;
  list-style: none;
}

li { display: grid; margin: 0 }

button {
  display: grid;
  gap: 0;
  padding: 0.5rem 0.6rem 0.5rem 1.4rem;
  border-radius: 2px 6px 6px 2px;
  background: linear-gradient(var(--gold) 0 0) 0.7rem 0 / 1px 100% no-repeat, #1f3361;
  font-size: 0.92rem;
  cursor: pointer;
}

button:hover { background-color: #2a4380 }
small { font-style: italic; color: var(--dim) }
