.help { width: min(46rem, 100vw - 2rem); max-width: none }

.halves {
  display: grid;
  grid-template-columns: repeat(auto-fit, minmax(16rem, 1fr));
  align-items: start;
  gap: 2rem;
  outline: none;
}

.about-pins { grid-column: 1 / -1 }
