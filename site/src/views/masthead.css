/* It stays in view, so that Undo is at hand wherever a set is removed. */
header {
  position: sticky;
  top: 0;
  z-index: 5;
  display: flex;
  grid-column: 1 / -1;
  align-items: center;
  gap: 0.5rem;
  padding-block: 0.6rem;
  background: var(--floor);
}

hgroup { flex: 1; }
h1 { margin: 0; font-size: clamp(1.3rem, 4vw, 2.2rem); line-height: 1.1; }
p { margin: 0; color: var(--muted-foreground); }

@media (width < 34rem) {
  p { display: none; }
}
