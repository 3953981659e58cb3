.sets { container: sets / inline-size; }
.finish { display: flex; flex-wrap: wrap; align-items: center; justify-content: center; gap: 0.3rem 1rem; font-weight: 600; }
