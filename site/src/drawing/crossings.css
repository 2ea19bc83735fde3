.line,
.tick {
  fill: none;
  stroke: #666;
  stroke-width: 0.9;
}

.line { stroke-dasharray: 9 3 1.5 3 }

.line.open {
  stroke: var(--ink);
  stroke-width: 1.8;
}

.line.considered {
  stroke-width: 3;
  stroke-dasharray: none;
}

text.place {
  fill: #4a4a4a;
  stroke: #f6f6f6;
  stroke-width: 4;
  stroke-linejoin: round;
  paint-order: stroke;
  letter-spacing: 0.08em;
  text-transform: uppercase;
}

#radiator-label rect,
.length ellipse {
  fill: white;
  stroke: #666;
  stroke-width: 0.9;
  transition: rx 0.2s, ry 0.2s, fill 0.2s;
}

.length.open { cursor: pointer }

.length.open ellipse {
  fill: var(--ink);
  stroke: white;
  stroke-width: 2;
}

.length.open text {
  fill: white;
  font-weight: 700;
  scale: 1.3;
}

/* On a phone, either way up, the model is drawn at about a third of its size. */
@media (max-width: 560px), (max-width: 1080px) and (max-height: 480px) {
  .line { stroke-width: 2.2 }
  .line.open { stroke-width: 3.6 }
  .line.considered { stroke-width: 6 }
  .length ellipse { scale: 1.9 }
  .length.open ellipse { scale: 1.48 }

  .length text,
  .length.open text { scale: 2.4 }
}
