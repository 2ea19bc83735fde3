section {
  position: relative;
  overflow-y: auto;
  scroll-behavior: smooth;
  outline-offset: -2px;
}

.scene {
  display: grid;
  gap: 0.55rem;
  padding: 1rem;
}

.scene + .scene { border-top: 1px solid var(--rule) }
.scene:not(:last-child) { color: var(--pencil) }

h2 { letter-spacing: 0.02em; text-wrap: wrap }

h2 b {
  padding: 0.05rem 0.35rem;
  background: var(--ink);
  color: white;
}

.line {
  position: relative;
  font: 1.03rem/1.32 var(--font-heading);
  animation: appear 0.5s backwards;
}

.line:has(.speaker) { padding-left: 1.25rem }

.speaker {
  margin-right: 0.15rem;
  font: 700 0.68rem var(--font-sans);
  letter-spacing: 0.07em;
  text-transform: uppercase;
}

.likeness {
  position: absolute;
  top: 0.15rem;
  left: 0;
  display: grid;
  width: 11px;
  overflow: hidden;
  border-radius: 6px 6px 1px 1px;
}

.likeness i {
  height: 2px;
  background: var(--wool);
}

.direction { color: var(--pencil) }

.gap {
  text-decoration: underline dotted 2px var(--wool);
  text-underline-offset: 3px;
}

.rubbed-out {
  display: inline;
  width: 9.5rem;
  vertical-align: middle;
  fill: none;
  stroke: var(--wool);
  stroke-width: 1.8;
  stroke-linecap: round;
}

@media (max-width: 1080px) {
  .scenes {
    display: flex;
    flex-direction: column-reverse;
  }
}
