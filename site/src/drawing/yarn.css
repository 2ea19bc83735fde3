.strand {
  fill: none;
  stroke: var(--wool);
  stroke-width: 3;
  stroke-linecap: round;
  stroke-linejoin: round;
  stroke-dasharray: 1 2;
  animation: pay-out linear backwards;
}

@keyframes pay-out {
  from { stroke-dashoffset: 1.02 }
}
