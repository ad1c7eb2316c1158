@import "stet/look";

@palette { color: #d9ab4e; gray: warm }

:root {
  --font-heading: "Iowan Old Style", "Palatino Linotype", Palatino, "Book Antiqua", Georgia, serif;
  --gold: #e6bf6a;
  --ink: #f1e8d8;
  --faded: #b3a794;
  --line: #ffffff1c;
}

body {
  color: var(--ink);
  background: radial-gradient(ellipse 75% 85% at 36% 48%, #3a322c, #1c1816 62%, #110f0e) no-repeat #110f0e;
}

/* The bowl takes all the height that there is, and the rest stands in a column beside it. */
.studio {
  --stage-size: min(100dvh - 1rem, 100vw - 27rem, 68rem);
  display: grid;
  grid-template: 1fr auto auto auto auto 1fr / var(--stage-size) 22rem;
  grid-template-areas: "stage ." "stage title" "stage card" "stage shelf" "stage kiln" "stage .";
  column-gap: clamp(1rem, 3vw, 4rem);
  justify-content: center;
  min-height: 100dvh;
  color: var(--ink);
  background: none;
}

.studio > header { grid-area: title; display: flex; gap: 0.2rem; align-items: center; padding-block: 1.25rem 1rem; }
.studio > header > div { flex: 1; }
.studio > header button:not(:hover) { color: var(--faded); background: none; }
h1 { margin: 0; font: 400 2.1rem/1.1 var(--font-heading); color: var(--gold); }
h2 { margin: 0; font: 400 1.5rem/1.2 var(--font-heading); }
.studio > header p, .note { margin: 0.3rem 0 0; color: var(--faded); }

/* In a low window, the column scrolls past the bowl. */
.stage {
  --stage-gap: calc((100dvh - var(--stage-size)) / 2);
  grid-area: stage;
  align-self: start;
  position: sticky;
  top: var(--stage-gap);
  margin-top: var(--stage-gap);
}

.stage canvas { display: block; width: 100%; aspect-ratio: 1; touch-action: none; cursor: crosshair; user-select: none; -webkit-tap-highlight-color: transparent; }

/* The old bowl is lost in the kiln's glow while a new one is fired. */
.stage::after {
  content: "";
  position: absolute;
  inset: 5%;
  border-radius: 50%;
  background: radial-gradient(closest-side, #ffc460, #ce3e12 80%, #5a1a08);
  opacity: 0;
  pointer-events: none;
  transition: opacity 250ms;
}

.stage.firing::after { opacity: 1; }

/* The bowl has the focus from the start, but only someone who uses the keys needs to see that. */
.stage canvas:focus-visible { outline: none; }
.stage.keyed:has(:focus) { outline: 1px solid var(--faded); outline-offset: -4px; border-radius: 50%; }

.card-of-bowl { grid-area: card; padding-block: 1rem; border-top: 1px solid var(--line); }

.card-of-bowl .alert { margin: 0 0 0.8rem; }
.card-of-bowl .row + .row { margin-top: 0.5rem; }
.card-of-bowl .hint { margin: 0.6rem 0 0; font-size: 0.8rem; color: var(--faded); }
.note { min-height: 2lh; }

.tally { display: grid; grid-template-columns: 1fr 1fr; margin: 0.5rem 0 0; }
.tally dt { font-size: 0.8rem; color: var(--faded); }
.tally dd { margin: 0; font: 1.7rem/1.2 var(--font-heading); font-variant-numeric: lining-nums; }
.tally small { font: 0.85rem var(--font-sans); color: var(--faded); }

/* The advice keeps its height as its words change, so that the buttons below it stay put. */
.advice {
  display: grid;
  align-items: center;
  min-height: 4.2rem;
  margin: 0.8rem 0;
  padding: 0.4rem 0.9rem;
  font-size: 1rem;
  line-height: 1.35;
  background: #ffffff0d;
  border-radius: var(--radius);
}

.shelf { grid-area: shelf; }
nav.ledge { padding-block: 0.9rem; border-top: 1px solid var(--line); }
.ledge h3 { display: flex; justify-content: space-between; align-items: baseline; margin: 0 0 0.4rem; font: 400 1.1rem var(--font-heading); }
.ledge h3 span { font: 0.8rem var(--font-sans); color: var(--faded); }
.ledge ul { display: grid; grid-template-columns: repeat(5, 1fr); gap: 0.15rem; margin: 0; padding: 0; list-style: none; }
.ledge li { margin: 0; min-width: 0; }

.ledge .plain {
  display: grid;
  gap: 0;
  width: 100%;
  padding: 0.2rem 0.15rem 0.3rem;
  font-size: 0.72rem;
  color: var(--faded);
  text-align: center;
  border-radius: var(--radius);
}

.ledge .plain:hover { background: #ffffff0d; }
.ledge .plain[aria-current="true"] { background: #ffffff14; box-shadow: inset 0 0 0 1px #e6bf6a80; }
.ledge canvas { grid-area: 1 / 1; width: 100%; opacity: 0.5; transition: opacity 150ms; }
.ledge :is(.finished, :hover, [aria-current="true"], :has(> .begun)) > canvas { opacity: 1; }
.ledge .plain.finished { color: var(--ink); }
.ledge .plain.flawless { color: var(--gold); }

/* This is a tag on the bowl's foot, so that the shelf doesn't move when it comes and goes. */
.ledge .begun {
  grid-area: 1 / 1;
  position: relative;
  place-self: end center;
  margin-inline: -0.3rem;
  padding: 0 0.2rem;
  font-size: 0.6rem;
  line-height: 1.4;
  white-space: nowrap;
  color: #1c1816;
  background: var(--ink);
  border-radius: 0.2rem;
}

.kiln-shelf { grid-area: kiln; outline: none; }
.kiln-shelf li { display: grid; grid-template-rows: 1fr auto; justify-items: center; }
.kiln-shelf .plain { align-content: start; }
.kiln-shelf .link { padding-block: 0.25rem; font-size: 0.7rem; color: var(--faded); }
:is(.kiln-shelf, .making-room) ul { grid-template-columns: repeat(4, 1fr); }
.kiln-shelf p { margin: 0; font-size: 0.8rem; color: var(--faded); }
:is(.kiln-shelf, .making-room) canvas { max-width: 4rem; justify-self: center; }
.ledge .name { font-size: 0.68rem; color: var(--ink); overflow-wrap: anywhere; }

/* An empty place has the ring that a bowl's foot would leave. */
.kiln-shelf .vacant { place-self: center; width: 55%; height: 1rem; margin: 0.45rem; border: 1px dashed #ffffff30; border-radius: 50%; }

dialog h2 { margin-bottom: 0.9rem; color: var(--gold); outline: none; }

.help { width: min(36rem, 100vw - 2rem); max-width: none; font-size: 0.95rem; }
.help ul { display: grid; gap: 0.4rem; margin: 0; padding-left: 1.1rem; }
.help li { margin: 0; }
.help dl { display: grid; grid-template-columns: repeat(auto-fill, minmax(13rem, 1fr)); gap: 0 2rem; }
.help .keys { color: var(--faded); }
.legend { margin: 1rem 0; }
.legend canvas { display: block; width: 100%; border-radius: 1rem; }
.legend figcaption { display: flex; gap: 0 0.8rem; margin-top: 0.2rem; font-size: 0.8rem; color: var(--faded); }
.legend span:first-child { min-width: 23%; }
.legend span:last-child { margin-left: auto; }

@media (hover: none) {
  .help .keys, .help dl { display: none; }
}

@media (max-width: 52rem) and (orientation: portrait), (max-width: 38rem) {
  .studio {
    grid-template: auto auto auto auto 1fr / minmax(0, min(100vw, 66dvh));
    grid-template-areas: "title" "stage" "card" "shelf" "kiln";
  }

  .studio > header { padding: 0.9rem 1rem 0; }
  .card-of-bowl { margin-inline: 1rem; padding-top: 0.25rem; border: 0; }
  .stage { position: relative; top: 0; margin: 0; }
  nav.ledge { margin-inline: 1rem; }
  .shelf ul { grid-template-columns: repeat(auto-fit, minmax(3.9rem, 1fr)); }
  h1 { font-size: 1.6rem; }
}
