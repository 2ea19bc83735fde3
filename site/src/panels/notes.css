ol {
  display: grid;
  gap: 0.55rem;
  margin: 0;
  padding-left: 1.5rem;
  font-size: 0.92rem;
  line-height: 1.4;
}

li { margin: 0 }

li::marker {
  font: 0.75rem var(--font-drafting);
  color: var(--pencil);
}
