header {
  display: flex;
  flex-wrap: wrap;
  align-items: center;
  justify-content: space-between;
  gap: 0.2rem 0.8rem;
  padding: 0.45rem 1rem;
  border-bottom: 1px solid var(--ink);
}

.time {
  display: flex;
  flex-wrap: wrap;
  align-items: center;
  gap: 0 0.7rem;
  font: 0.75rem var(--font-drafting);
  white-space: nowrap;
  margin-inline: auto;
}

#clock { font-size: 1rem }

.scale-bar {
  display: flex;
  border: 1px solid var(--ink);
}

i {
  width: clamp(0.75rem, 1.6vw, 1.5rem);
  height: 0.55rem;
  transition: background 0.6s;
}

i + i { border-left: 1px solid #999 }
.spent { background: var(--ink) }

@media (forced-colors: active) {
  .spent { background: CanvasText }
}

header :global([role="tablist"]) {
  margin: 0;
  border: 0;
  box-shadow: none;
}

sup { font: 700 0.65rem var(--font-drafting) }
