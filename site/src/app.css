.page {
  display: grid;
  grid-template-columns: minmax(0, 1fr);
  align-items: start;
  gap: 1rem;
  max-width: 84rem;
  margin-inline: auto;
  padding: 1.25rem clamp(0.6rem, 2vw, 1.5rem) 3rem;
}

main, aside { display: grid; grid-template-columns: minmax(0, 1fr); align-items: start; gap: 1rem; }
aside { grid-template-columns: repeat(auto-fit, minmax(min(18rem, 100%), 1fr)); }

@media screen and (width >= 60rem) {
  .page { grid-template-columns: minmax(0, 1fr) 19rem; }
}
