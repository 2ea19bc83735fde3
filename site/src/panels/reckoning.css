#reckoning {
  padding: 1rem;
  border: 1px solid var(--ink);
  outline: none;
  background: white;
  box-shadow: 4px 4px 0 var(--rule);
}

#price {
  color: var(--ink);
  font-weight: 700;
}

ul {
  display: grid;
  gap: 0.6rem;
  margin: 0;
  padding: 0;
  list-style: none;
}

li {
  margin: 0;
  padding-left: 0.65rem;
  border-left: 0.5rem solid var(--wool);
  font: 1rem/1.3 var(--font-heading);
}

b { display: block }

.pinned {
  display: inline-flex;
  align-items: center;
  gap: 0.25rem;
  padding: 0.05rem 0.35rem;
  background: var(--ink);
  color: white;
  font: 700 0.7rem/1.4 var(--font-drafting);
  letter-spacing: 0.12em;
  text-transform: uppercase;
}

#ending-after { margin: 0 }
.pins-lost :global(svg) { margin-right: 0.25rem }
#reckoning :global(svg) { fill: currentColor }

.answers {
  display: grid;
  grid-template-columns: 1fr auto;
  gap: 0.4rem;
}

/* With the panels stacked, the cost comes up from the bottom, wherever the choice was proposed. */
@media (max-width: 1080px) {
  #reckoning {
    position: fixed;
    inset: auto 0.5rem 0.5rem;
    z-index: 5;
    max-width: 26rem;
    margin-left: auto;
    max-height: 75dvh;
    overflow-y: auto;
    box-shadow: 0 0 2rem #0007;
  }
}
