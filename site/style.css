@import "stet/look";
@import "./model.css";

/* The page is ink, pencil and white card. The wool is the only color. */
@palette { color: #222222; gray: neutral; buttons: ink }

:root {
  --radius: 0px;
  --font-size: 15px;
  --font-heading: "Iowan Old Style", "Palatino Linotype", Palatino, Georgia, "Liberation Serif", serif;
  --font-sans: "Helvetica Neue", Helvetica, Arial, sans-serif;
  --font-drafting: ui-monospace, Menlo, Consolas, "DejaVu Sans Mono", monospace;
  --sheet: #fbfbfb;
  --ink: #1d1d1d;
  --pencil: #686868;
  --rule: #d4d4d4;
}

.wool-red { --wool: #dc2f2a }
.wool-yellow { --wool: #f5bb2e }
.wool-green { --wool: #3f9a5c }
.wool-navy { --wool: #34489c }
.wool-pink { --wool: #f392bd }
.wool-sky { --wool: #7fcbea }

/* Forced colors leave a drawing alone. Any other wool opts out, but what's written in it doesn't. */
@media (forced-colors: active) {
  :where([class*="wool-"]:not(svg, svg *)) {
    forced-color-adjust: none;
    color: CanvasText;

    > * { forced-color-adjust: auto }
  }
}

/* Whatever is scrolled into view stops short of the notice. */
html:has(#save-notice) { scroll-padding-top: 7rem }

body {
  background: var(--sheet);
  color: var(--ink);
}

main {
  display: grid;
  grid-template: auto auto [sheet] minmax(0, 1fr) / minmax(0, 1fr);
  height: 100dvh;
  min-height: 34rem;
}

.drawing-sheet {
  grid-row: sheet;
  display: grid;
  grid-template:
    "pinned stage desk" fit-content(50dvh)
    "talk stage desk" minmax(0, 1fr)
    "talk elevations desk" auto
    / clamp(15rem, 21vw, 26rem) minmax(0, 1fr) clamp(20rem, 22vw, 25rem);
  gap: 1px;
  margin: 0;
  padding: 0;
  background: var(--ink);
}

#elevations,
#pinned,
#talk,
#desk { background: var(--sheet) }

.stage { grid-area: stage }
#elevations { grid-area: elevations }
#desk { grid-area: desk }
#pinned { grid-area: pinned }
#talk { grid-area: talk }

@media (max-width: 1080px) {
  main { height: auto; min-height: 100dvh }

  .drawing-sheet {
    grid-template:
      "stage stage" min(64vw, 58dvh)
      "elevations elevations" auto
      "pinned desk" auto
      "talk desk" 1fr
      / minmax(0, 1fr) minmax(0, 1fr);
  }

  #talk { contain: size; min-height: 30dvh }
}

@media (max-width: 660px) {
  .drawing-sheet {
    grid-template:
      "stage" 72vw "talk" 30dvh "elevations" auto "desk" auto "pinned" auto
      / minmax(0, 1fr);
  }
}

h1 {
  margin: 0;
  font: italic 400 1.6rem var(--font-heading);
  letter-spacing: 0;
}

/* Headings are lettered like the labels on a drawing. */
h2,
h3 {
  margin: 0;
  font: 400 0.7rem/1.4 var(--font-drafting);
  letter-spacing: 0.12em;
  text-transform: uppercase;
  color: var(--pencil);
}

.headline,
dialog > h2 {
  font: 400 1.4rem/1.2 var(--font-heading);
  letter-spacing: 0;
  text-transform: none;
  color: var(--ink);
}

/* The look draws the next line up into this margin. */
dialog > h2 { margin-bottom: 1.25rem }

.leaf {
  display: grid;
  gap: 0.65rem;
}

.leaf p {
  font-size: 0.9rem;
  line-height: 1.4;
}

/* With no color to spare for a warning, it's hatched like a cut wall. */
.ominous {
  padding: 0.4rem 0.6rem;
  border: 5px solid;
  border-image: repeating-linear-gradient(135deg, var(--ink) 0 2px, white 2px 5px) 5 round;
  font-size: 0.9rem;
  font-weight: 700;
}

@keyframes appear {
  from { opacity: 0 }
}

@media (prefers-reduced-motion: reduce) {
  * {
    animation: none !important;
    transition: none !important;
  }
}
