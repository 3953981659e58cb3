.instructions { display: flex; flex-wrap: wrap; justify-content: center; gap: 0.3em 1.2em; margin: 0; }
.handful { display: inline-flex; flex-wrap: wrap; align-items: center; gap: 0.25em; }

b {
  margin-inline-end: 0.2em;
  color: var(--muted-foreground);
  font-size: 0.8em;
  letter-spacing: 0.06em;
  text-transform: uppercase;
}
