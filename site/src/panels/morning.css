#morning {
  animation: appear 1s;
}

.pairs {
  display: grid;
  grid-template-columns: 1fr 1fr;
  gap: 0.5rem;
}

figure {
  margin: 0;
  padding: 0 0.3rem 0.4rem;
  border: 1px solid var(--rule);
  background: white;
}

svg {
  display: block;
  width: 100%;
}

figcaption {
  margin: 0;
  font: italic 0.95rem var(--font-heading);
  color: var(--ink);
  text-align: center;
}
