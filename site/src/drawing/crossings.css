.line,
.tick {
  fill: none;
  stroke: #666;
  stroke-width: 0.9;
}

.line { stroke-dasharray: 9 3 1.5 3 }

.line.open {
  stroke: var(--ink);
  stroke-width: 1.8;
}

.line.considered {
  stroke-width: 3;
  stroke-dasharray: none;
}

text.place {
  fill: #4a4a4a;
  stroke: #f6f6f6;
  stroke-width: 4;
  stroke-linejoin: round;
  paint-order: stroke;
  letter-spacing: 0.08em;
  text-transform: uppercase;
}

#radiator-label rect,
.length ellipse {
  fill: white;
  stroke: #666;
  stroke-width: 0.9;
  transition: rx 0.2s, ry 0.2s, fill 0.2s;
}

.length.open { cursor: pointer }

.length.open ellipse {
  fill: var(--ink);
  stroke: white;
  stroke-width: 2;
}

.length.open text {
  fill: white;
  font-weight: 700;
  scale: 1.3;
}
