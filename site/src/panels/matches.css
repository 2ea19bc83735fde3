ul {
  margin: 0;
  padding: 0;
  list-style: none;
}

li {
  display: grid;
  grid-template-columns: 5rem minmax(0, 1fr) auto;
  align-items: center;
  margin: 0;
  font: 1rem/1.35 var(--font-heading);
}

/* This is a mitten on its side, with its fingertip to the left. */
.swatch {
  display: flex;
  gap: 1px;
  padding-right: 0.4rem;
}

i {
  width: 0.8rem;
  height: 0.9rem;
  background: var(--wool);
}

i:first-child { border-radius: 1rem 0 0 1rem }

small {
  font: 0.7rem var(--font-drafting);
  color: var(--pencil);
}

.losses { color: var(--ink); font-weight: 700 }

.waiting,
.losses {
  grid-column: 1 / -1;
  margin-bottom: 0.25rem;
  text-align: right;
}
