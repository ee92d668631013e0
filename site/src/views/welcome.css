.welcome { display: grid; gap: 1.6rem; max-width: 39rem; margin-inline: auto }

h1 { font-size: clamp(2.4rem, 4.6vw, 3.9rem); line-height: 1.02; outline: none }
h1 em { display: block; color: var(--gold) }
h1, .lead { margin: 0 }
.lead { font-size: 1.15rem; line-height: 1.5; color: var(--dim) }

.lesson { display: flex; flex-wrap: wrap; gap: 0.8rem 2rem; margin: 0; padding: 0; list-style: none }
.lesson li { display: flex; gap: 0.7rem; margin: 0; color: var(--dim) }
.lesson li + li { color: var(--gold) }
.lesson p { font-size: 0.9rem; color: var(--dim) }
.lesson q { display: block; font-size: 1.1rem; font-style: italic; color: var(--moonlight) }

form { display: grid; gap: 1.4rem; max-width: none }
fieldset { display: grid; grid-template-columns: repeat(3, 1fr); gap: 0.6rem; padding: 0; border: 0 }
legend { margin-bottom: 0.6rem; padding: 0; font-weight: 400; color: var(--dim) }

label {
  position: relative;
  display: flex;
  flex-direction: column;
  align-items: start;
  gap: 0.1rem;
  margin: 0;
  padding: 0.8rem;
  border: 1px solid var(--haze);
  border-radius: var(--radius);
  font-weight: 400;
  cursor: pointer;
}

label:hover { background: var(--dusk) }
label:has(:checked) { border-color: var(--gold); background: var(--dusk) }
label:has(:focus-visible) { outline: 2px solid var(--gold); outline-offset: 2px }
label small { color: var(--dim); line-height: 1.3 }
.beats { font-size: 1.4rem; color: var(--gold) }

button { justify-self: start; padding: 0.7rem 1.8rem; font-size: 1.1rem }

.unread { margin: 0; font-style: italic; color: var(--gold) }
