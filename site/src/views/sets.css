.sets { container: sets / inline-size; }
.finish { display: flex; flex-wrap: wrap; align-items: center; justify-content: center; gap: 0.3rem 1rem; font-weight: 600; }
.buttons { display: flex; gap: 0.3rem; }
.price { margin-inline-start: auto; padding-inline-start: 1rem; color: var(--muted-foreground); }
.rows { gap: 0; }

.rows > :global(li) {
  padding-inline: 0;
  border: 0;
  border-bottom: 1px solid var(--border);
  border-radius: 0;
  background: var(--card);
}
