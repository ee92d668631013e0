@import "stet/look";

@palette { color: #e3bd6d; gray: cool }

:root {
  --font-sans: "Iowan Old Style", "Palatino Linotype", Palatino, "Book Antiqua", Georgia,
    "Liberation Serif", serif;
  --font-heading: var(--font-sans);
  --font-size: 17px;
  --radius: 6px;
  --verse-size: 1.3rem;
  /* Phrases on one line are parted by at least two word spaces, even in a wide typeface. */
  --phrase-gap: 0.8em;

  --secondary: light-dark(#f5eedc, #1a2547);
  --accent: light-dark(#f5eedc, #202c54);
  --popover: light-dark(#f5eedc, #16203f);

  --night: #0a1024;
  --dusk: #16203f;
  --haze: #2c3a63;
  --moonlight: #e8ecf7;
  --dim: #a4b0cf;
  --gold: #ecc878;

  --paper: #f5eedc;
  --ink: #262637;
  --faded-ink: #6b6355;
  --image-ink: #1f4f8f;
  --seal: #a3372b;
}

body { background: var(--night) }
h1, h2, h3 { font-weight: 400; letter-spacing: 0 }

.drawing {
  width: 2.1rem;
  height: 2.1rem;
  flex: none;
  fill: none;
  stroke: currentColor;
  stroke-width: 1.7;
  stroke-linecap: round;
  stroke-linejoin: round;
}

/* A slip of paper, for one poem. */
.slip {
  padding: 0.8rem 1.2rem 0.9rem;
  border-radius: 2px;
  background: linear-gradient(to right, #fff3, transparent 49.8%, #00000007 50%, transparent 58%), var(--paper);
  box-shadow: 0 0.5rem 1.6rem #0008;
  color: var(--ink);
}

.slip h2 {
  margin-bottom: 0.3rem;
  font-size: 0.72rem;
  letter-spacing: 0.14em;
  text-transform: uppercase;
  color: var(--faded-ink);
}

/* The notes beneath a slip. */
.margin { font-size: 0.9rem; line-height: 1.35; color: var(--dim) }
.margin p { margin: 0; line-height: inherit }

/* The layouts, with their sizes in pixels. CSS can't name a query, so each sheet repeats the ones
   that it needs, under a comment that starts with the layout's name. Change all of them together.

   Wide, from 1021 wide. The picture is beside the page, and the two poems are side by side.
     It is what holds outside any query, and views/night.css has one for it.
   Narrow, up to 1020 wide. The picture is above the page.
     This sheet, views/night.css and views/progress.css have its query.
   Phone, up to 720 wide, or narrow and up to 500 high. The poems are stacked, and the tray is tight.
     views/night.css, draft.css and tray.css have its query, and views/layout.tests compares them.

   A phone is sideways if it is at least 540 wide and up to 500 high, and is otherwise upright. Only
   two things depend on that, and their queries are nested in the phone's. They share the 540.

                Tabs to a row (tray.css)   The draft is pinned (draft.css)
     Upright    5                          from 450 high
     Sideways   10                         from 270 high

   Apart from the layouts, the type is smaller up to 1200 wide, here and in views/tray.css, and is
   larger on a very large screen. The book is a dialog, and views/book.css has sizes of its own. */

/* The picture hangs like a scroll beside the page. */
.night {
  display: grid;
  grid-template-columns: minmax(0, min(34vw, 66vh)) minmax(0, 1fr);
  min-height: 100dvh;
  background: var(--night);
  color: var(--moonlight);
}

.picture {
  position: sticky;
  top: 0;
  height: 100dvh;
}

.picture > svg { mask-image: linear-gradient(to right, #000 90%, transparent) }

.night > main {
  display: grid;
  align-content: center;
  width: 100%;
  max-width: 60rem;
  margin-inline: auto;
  padding: 1.1rem 2rem 1.1rem 1.4rem;
}

/* Where the picture is above the page, a new screen scrolls to its heading and leaves this much in
   sight above it. At 390 wide, 21rem just reaches the top of the moonbow. Their poem matters more,
   so a short window first keeps 22rem, which holds the heading and that poem with a little to spare. */
#heading { scroll-margin-top: clamp(0.5rem, 100dvh - 22rem, 21rem) }

/* Larger type. */
@media (min-width: 1700px) and (min-height: 920px) {
  :root { font-size: 118%; --font-size: 20px }
}

/* Smaller type. */
@media (max-width: 1200px) {
  :root { --verse-size: 1.1rem }
}

/* Narrow: the picture is above the page. */
@media (max-width: 1020px) {
  .night { grid-template-columns: minmax(0, 1fr); align-content: start }

  .picture { position: static; height: auto }

  .picture > svg {
    width: min(100%, 26rem);
    height: auto;
    aspect-ratio: 6 / 7.4;
    margin-inline: auto;
    mask-image:
      linear-gradient(transparent, #000 6%, #000 88%, transparent),
      linear-gradient(to right, transparent, #000 8%, #000 92%, transparent);
    mask-composite: intersect;
  }

  .night > main { position: relative; padding: 0 1rem 2rem }
}
