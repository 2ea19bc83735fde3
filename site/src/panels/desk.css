section {
  display: flex;
  flex-direction: column;
  min-height: 0;
  outline: none;
}

.papers {
  display: grid;
  flex: 1;
  align-content: start;
  gap: 0.8rem;
  padding: 1rem;
  overflow-y: auto;
}

.prompt {
  padding-top: 0.8rem;
  border-top: 1px solid var(--rule);
  font: italic 1.2rem var(--font-heading);
}

footer {
  display: grid;
  grid-template-columns: 1fr 1fr;
  gap: 0.35rem;
  padding: 0.7rem 1rem;
  border-top: 1px solid var(--rule);
}
