@import "stet/look";

@palette { color: #e3bd6d; gray: cool }

:root {
  --font-sans: "Iowan Old Style", "Palatino Linotype", Palatino, "Book Antiqua", Georgia,
    "Liberation Serif", serif;
  --font-heading: var(--font-sans);
  --font-size: 17px;
  --radius: 6px;
  --verse-size: 1.3rem;
  /* Phrases on one line are parted by at least two word spaces, even in a wide typeface. */
  --phrase-gap: 0.8em;

  --secondary: light-dark(#f5eedc, #1a2547);
  --accent: light-dark(#f5eedc, #202c54);
  --popover: light-dark(#f5eedc, #16203f);

  --night: #0a1024;
  --dusk: #16203f;
  --haze: #2c3a63;
  --moonlight: #e8ecf7;
  --dim: #a4b0cf;
  --gold: #ecc878;

  --paper: #f5eedc;
  --ink: #262637;
  --faded-ink: #6b6355;
  --image-ink: #1f4f8f;
  --seal: #a3372b;
}

body { background: var(--night) }
h1, h2, h3 { font-weight: 400; letter-spacing: 0 }

.drawing {
  width: 2.1rem;
  height: 2.1rem;
  flex: none;
  fill: none;
  stroke: currentColor;
  stroke-width: 1.7;
  stroke-linecap: round;
  stroke-linejoin: round;
}

/* A slip of paper, for one poem. */
.slip {
  padding: 0.8rem 1.2rem 0.9rem;
  border-radius: 2px;
  background: linear-gradient(to right, #fff3, transparent 49.8%, #00000007 50%, transparent 58%), var(--paper);
  box-shadow: 0 0.5rem 1.6rem #0008;
  color: var(--ink);
}

.slip h2 {
  margin-bottom: 0.3rem;
  font-size: 0.72rem;
  letter-spacing: 0.14em;
  text-transform: uppercase;
  color: var(--faded-ink);
}

/* The notes beneath a slip. */
.margin { font-size: 0.9rem; line-height: 1.35; color: var(--dim) }
.margin p { margin: 0; line-height: inherit }

/* The picture hangs like a scroll beside the page, or above it on a narrow screen. */
.night {
  display: grid;
  grid-template-columns: minmax(0, min(34vw, 66vh)) minmax(0, 1fr);
  min-height: 100dvh;
  background: var(--night);
  color: var(--moonlight);
}

.picture {
  position: sticky;
  top: 0;
  height: 100dvh;
}

.picture > svg { mask-image: linear-gradient(to right, #000 90%, transparent) }

.night > main {
  display: grid;
  align-content: center;
  width: 100%;
  max-width: 60rem;
  margin-inline: auto;
  padding: 1.1rem 2rem 1.1rem 1.4rem;
}

/* On a phone, a new screen scrolls to its poem, with as much of the moonbow as there is room for. */
#heading { scroll-margin-top: clamp(0.5rem, 100dvh - 22rem, 21rem) }

@media (min-width: 1700px) and (min-height: 920px) {
  :root { font-size: 118%; --font-size: 20px }
}

@media (max-width: 1200px) {
  :root { --verse-size: 1.1rem }
}

@media (max-width: 1020px) {
  .night { grid-template-columns: minmax(0, 1fr); align-content: start }

  .picture { position: static; height: auto }

  .picture > svg {
    width: min(100%, 26rem);
    height: auto;
    aspect-ratio: 6 / 7.4;
    margin-inline: auto;
    mask-image:
      linear-gradient(transparent, #000 6%, #000 88%, transparent),
      linear-gradient(to right, transparent, #000 8%, #000 92%, transparent);
    mask-composite: intersect;
  }

  .night > main { position: relative; padding: 0 1rem 2rem }
}
