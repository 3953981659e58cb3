.page {
  display: grid;
  grid-template-columns: minmax(0, 1fr);
  align-items: start;
  gap: 0.5rem 1rem;
  max-width: 84rem;
  margin-inline: auto;
  padding: 0.5rem clamp(0.6rem, 2vw, 1.5rem) 3rem;
}

main, aside { display: grid; grid-template-columns: minmax(0, 1fr); align-items: start; gap: 1rem; }
aside { grid-template-columns: repeat(auto-fit, minmax(min(18rem, 100%), 1fr)); }

.welcome {
  display: flex;
  flex-wrap: wrap;
  justify-content: space-between;
  gap: 0.2rem 1rem;
  padding: 0.5rem 1rem;
  border: 1px dashed var(--muted-foreground);
  border-radius: 0.75rem;
}

.jumps { display: flex; gap: 0.5rem; }
.jumps button { flex: 1; border-color: var(--border); background: var(--card); }

@media screen and (width >= 68rem) {
  .page { grid-template-columns: minmax(0, 1fr) 19rem; }
  .jumps { display: none; }
}
