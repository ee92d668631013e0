.draft { display: contents }
.slip { outline: none }

/* The buttons are tall enough for a finger, and take some of that from the slip's padding. */
header { display: flex; align-items: start; gap: 0.5rem; margin-top: -0.4rem }
header h2 { flex: 1; margin: 0; padding-top: 0.4rem }
header button { min-height: 0; padding-block: 0.4rem; font-size: 0.8rem; line-height: 1; color: var(--faded-ink) }

.margin p:last-child { color: var(--moonlight) }

.line {
  display: flex;
  flex-wrap: wrap;
  align-items: center;
  column-gap: var(--phrase-gap);
  min-height: 2.5rem;
  font-size: var(--verse-size);
  box-shadow: 0 1px #26263722;
}

.line.current { box-shadow: 0 2px var(--image-ink) }

.placed { width: auto; padding: 0; border-radius: 2px; font: inherit; color: inherit; cursor: pointer }
.placed:hover { text-decoration: line-through 1px; background: none }

/* The drops sit on the rule, so that a long line can pass over them. */
.measure {
  display: flex;
  flex: 1 1 0;
  align-items: end;
  justify-content: end;
  gap: 4px;
  width: auto;
  min-width: 0;
  min-height: 2.5rem;
  padding: 0 0 2px;
  cursor: text;
}

.drop {
  flex: none;
  width: 7px;
  height: 7px;
  border: 1px solid var(--faded-ink);
  border-radius: 0 50% 50% 50%;
  rotate: 45deg;
  transition: background 0.3s;
}

.drop.filled { border-color: var(--image-ink); background: var(--image-ink) }

/* Forced colors take away fills and shadows, and would put a box or a highlight behind the drops. */
@media (forced-colors: active) {
  .line { forced-color-adjust: none; box-shadow: 0 1px CanvasText }
  .line.current { box-shadow: 0 3px Highlight }
  .line button { forced-color-adjust: auto; border: 0; background: none }
  .drop { forced-color-adjust: none; border-color: CanvasText; background: Canvas }
  .drop.filled { border-color: CanvasText; background: CanvasText }
}

/* Phone: the draft stays in sight above the tray. site/style.css lists the layouts. */
@media (max-width: 720px), (max-width: 1020px) and (max-height: 500px) {
  /* These heights allow for the browser's bars. Below them, the draft would leave no room for the
     phrases. A phone held sideways needs less, since it has half as many rows of tabs. */
  @media (min-height: 450px), (min-width: 540px) and (min-height: 270px) {
    .slip { position: sticky; top: 0; z-index: 1; padding-block: 0.4rem 0.3rem }
    .line, .measure { min-height: 2.1rem }
    .placed { padding-bottom: 0.3rem }
    .margin { min-height: 4.1em }
  }
}
