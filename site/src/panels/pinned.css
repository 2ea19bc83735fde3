section {
  display: grid;
  align-content: start;
  gap: 0.3rem;
  padding: 0.7rem 1rem;
  overflow-y: auto;
  outline: none;
}

#best-ending { font: 1.03rem/1.32 var(--font-heading) }
#best-ending b { white-space: nowrap }
.muted { font-size: 0.8rem }

ol {
  margin: 0;
  padding: 0;
  list-style: none;
}

li {
  display: flex;
  align-items: center;
  margin: 0;
  padding: 0.15rem 0;
  border-top: 1px solid var(--rule);
}

.place {
  flex: none;
  width: 1.1rem;
  font: 0.75rem var(--font-drafting);
  color: var(--pencil);
}

.words {
  display: grid;
  flex: 1;
}

.name { font: 1rem/1.2 var(--font-heading) }
.is-forgotten .name { font-style: italic; color: var(--pencil) }

small {
  font-size: 0.75rem;
  line-height: 1.3;
  color: var(--pencil);
}

.standing { color: var(--ink); white-space: nowrap }

.is-out_of_reach .standing {
  padding: 0 0.25rem;
  background: var(--ink);
  color: white;
}

button { flex: none }

#pin-offer { display: grid; gap: 0.3rem; margin-top: 0.3rem }

/* This keeps clear of where the pins' own buttons come up, so a second press removes none. */
#pin-offer button { justify-self: start }

/* These aren't pins yet, so they're only penciled in. */
#pin-offer li { border-top-style: dashed; color: var(--pencil) }
