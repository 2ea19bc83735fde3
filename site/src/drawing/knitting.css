.band {
  fill: color-mix(in srgb, var(--wool) 78%, black);
}

.stitches,
.thumb-stitches {
  fill: var(--wool);
  stroke: color-mix(in srgb, var(--wool) 70%, black);
  stroke-width: 0.7;
  stroke-linejoin: round;
}

.thumb-stitches { fill: none }

.loose-end {
  fill: none;
  stroke: var(--wool);
  stroke-width: 2.6;
  stroke-linecap: round;
}

.course path { transition: d 0.7s, fill 0.2s }

.at-stake .band { fill: white }

.at-stake .stitches {
  fill: color-mix(in srgb, var(--wool) 14%, white);
  stroke: var(--wool);
}
