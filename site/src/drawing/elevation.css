svg {
  display: block;
  width: 100%;
  max-height: 15dvh;
  overflow: visible;
}

.as-knitted {
  fill: none;
  stroke: var(--pencil);
  stroke-width: 0.7;
  stroke-dasharray: 3 3;
}

.measure {
  fill: none;
  stroke: var(--ink);
  stroke-width: 0.6;
}

text {
  font-family: var(--font-drafting);
  text-anchor: middle;
}

.initial {
  font-size: 9px;
  fill: var(--pencil);
}

.row-count {
  font-size: 14px;
  font-weight: 700;
  fill: var(--ink);
  stroke: var(--sheet);
  stroke-width: 7;
  paint-order: stroke;
}

/* It has both ink and white, so that it shows on any wool. */
.pin path {
  fill: white;
  stroke: var(--ink);
  stroke-width: 1;
}

.pin circle {
  fill: var(--ink);
  stroke: white;
  stroke-width: 1.6;
}
