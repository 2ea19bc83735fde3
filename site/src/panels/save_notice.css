/* It sticks, because a browser reopens a page wherever it was last scrolled to. */
div {
  position: sticky;
  top: 0;
  z-index: 4;
  display: flex;
  align-items: center;
  justify-content: space-between;
  gap: 0.8rem;
  background: white;
}

p { margin: 0 }
button { flex: none }
