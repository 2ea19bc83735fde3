p {
  display: flex;
  flex-wrap: wrap;
  gap: 0.2rem 0.45rem;
  font: 0.7rem/1.4 var(--font-drafting);
}

.term {
  display: flex;
  align-items: center;
  gap: 0.4rem;
}

.ticks {
  display: flex;
  gap: 1px;
}

i {
  width: 3px;
  height: 0.85rem;
  border-radius: 2px;
  background: var(--wool);
}
