hgroup {
  display: flex;
  flex-direction: row;
  align-items: baseline;
  gap: 0.6rem;
}

hgroup p { color: var(--pencil) }

.stripes { border-bottom: 1px solid var(--rule) }

.stripe {
  display: flex;
  align-items: center;
  justify-content: space-between;
  gap: 0.4rem;
  padding: 0.15rem 0 0.15rem 1.25rem;
  border-top: 1px solid var(--rule);
  background: linear-gradient(to right, var(--wool) 1rem, transparent 0);
}

ul {
  margin: 0;
  padding: 0;
  list-style: none;
}

li { margin: 0 }

.pin {
  display: flex;
  align-items: center;
  justify-content: start;
  gap: 0.25rem;
  padding: 0.2rem 0;
  font: 1rem/1.25 var(--font-heading);
  text-align: left;
  white-space: normal;
}

.pin :global(svg) {
  flex: none;
  color: var(--pencil);
}

.pin[aria-pressed="true"] { font-weight: 700 }

.pin[aria-pressed="true"] :global(svg) {
  color: var(--ink);
  fill: var(--ink);
}

.give-up { flex: none }

.at-stake .pin {
  color: var(--pencil);
  text-decoration: line-through 2px var(--wool);
}

.crossings {
  display: grid;
  grid-template-columns: 1fr 1fr;
  gap: 0.35rem;
}

.crossing {
  flex-wrap: wrap;
  justify-content: space-between;
  gap: 0 0.3rem;
  height: auto;
  padding: 0.3rem 0.5rem;
}

.crossing small {
  font: 0.7rem var(--font-drafting);
  color: var(--pencil);
}

@media (forced-colors: active) {
  .stripe { border-color: CanvasText }

  /* The line through it is wool. */
  .at-stake .pin {
    forced-color-adjust: none;
    background: Canvas;
    color: CanvasText;
  }

  .pin[aria-pressed="true"] :global(svg) {
    color: inherit;
    fill: currentColor;
  }
}
