ul { margin: 0; padding: 0; list-style: none; }
form { display: flex; flex-direction: row; gap: 0.5rem; }
form .with-unit { flex: 1; }

.stock {
  display: grid;
  grid-template-columns: 42px 1fr auto 1.4rem auto;
  align-items: center;
  gap: 0.4rem;
  min-height: 46px;
}

.disc {
  display: grid;
  place-content: center;
  justify-self: center;
  aspect-ratio: 1;
  border: 1px solid var(--plate-edge);
  border-radius: 50%;
  background: var(--paint);
  box-shadow: inset 0 0 0 2px #fff3, inset 0 0 0 3px #0002;
  color: var(--ink);
  font: 700 0.75rem var(--font-heading);
}

.size { display: grid; padding-inline-start: 0.3rem; line-height: 1.25; }
.size small { color: var(--muted-foreground); font-size: 0.75rem; }
.owned { font-weight: 700; text-align: center; }
