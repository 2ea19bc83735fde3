section { padding: 0.6rem 0.75rem 0.4rem }

header {
  display: flex;
  flex-wrap: wrap;
  align-items: center;
  justify-content: space-between;
  gap: 0.25rem 1rem;
  padding: 0 0.25rem 0.4rem;
}

.lineup {
  display: grid;
  grid-template-columns: repeat(8, minmax(0, 1fr));
}

.elevation {
  display: flex;
  flex-direction: column;
  align-items: center;
  justify-content: start;
  gap: 0;
  padding: 0.4rem 0.2rem;
  border: 1px solid transparent;
  line-height: 1.3;
  text-align: center;
  white-space: nowrap;
}

.elevation[aria-pressed="true"] {
  border-color: var(--ink);
  background: white;
}

b {
  margin-top: 0.3rem;
  font: 700 1rem var(--font-heading);
}

small {
  font-size: 0.7rem;
  font-weight: 400;
  color: var(--pencil);
}

@media (max-width: 660px) {
  .lineup { grid-template-columns: repeat(4, minmax(0, 1fr)) }
}
