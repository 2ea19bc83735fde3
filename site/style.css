@import "stet/look";
@import "./model.css";

/* The page is ink, pencil and white card. The wool is the only color. */
@palette { color: #222222; gray: neutral; buttons: ink }

:root {
  --radius: 0px;
  --font-size: 15px;
  --font-heading: "Iowan Old Style", "Palatino Linotype", Palatino, Georgia, "Liberation Serif", serif;
  --font-sans: "Helvetica Neue", Helvetica, Arial, sans-serif;
  --font-drafting: ui-monospace, Menlo, Consolas, "DejaVu Sans Mono", monospace;
  --sheet: #fbfbfb;
  --ink: #1d1d1d;
  --pencil: #686868;
  --rule: #d4d4d4;
}

.wool-red { --wool: #dc2f2a }
.wool-yellow { --wool: #f5bb2e }
.wool-green { --wool: #3f9a5c }
.wool-navy { --wool: #34489c }
.wool-pink { --wool: #f392bd }
.wool-sky { --wool: #7fcbea }

body {
  background: var(--sheet);
  color: var(--ink);
}

h1 {
  font: italic 400 1.6rem var(--font-heading);
  letter-spacing: 0;
}

/* Headings are lettered like the labels on a drawing. */
h2,
h3 {
  font: 400 0.7rem/1.4 var(--font-drafting);
  letter-spacing: 0.12em;
  text-transform: uppercase;
  color: var(--pencil);
}

@keyframes appear {
  from { opacity: 0 }
}

@media (prefers-reduced-motion: reduce) {
  * {
    animation: none !important;
    transition: none !important;
  }
}
