section { padding: 0.6rem 0.75rem 0.4rem }

header {
  display: flex;
  flex-wrap: wrap;
  align-items: center;
  justify-content: space-between;
  gap: 0.25rem 1rem;
  padding: 0 0.25rem 0.4rem;
}

.lineup {
  display: grid;
  grid-template-columns: repeat(8, minmax(0, 1fr));
}

.elevation {
  container-type: inline-size;
  display: flex;
  flex-direction: column;
  align-items: center;
  justify-content: start;
  gap: 0;
  padding: 0.4rem 0;
  border: 1px solid transparent;
  line-height: 1.3;
  text-align: center;
  white-space: normal;
  overflow-wrap: anywhere;
}

.elevation[aria-pressed="true"] {
  border-color: var(--ink);
  background: white;
}

b {
  margin-top: 0.3rem;
  font: 700 min(1rem, 20cqi) var(--font-heading);
}

small {
  font-size: 0.7rem;
  font-weight: 400;
  color: var(--pencil);
}

/* There's always room for a caption that wraps, so the model doesn't jump when a mitten moves. */
@container (max-width: 5rem) {
  small { min-height: 2lh; padding-inline: 0.2rem }
}

@media (max-width: 660px) {
  .lineup { grid-template-columns: repeat(4, minmax(0, 1fr)) }
}

/* The look gives a pressed button lettering for a highlight, but this one stays white. */
@media (forced-colors: active) {
  .elevation[aria-pressed="true"] {
    color: var(--ink);
    box-shadow: inset 0 0 0 3px Highlight;
  }
}
