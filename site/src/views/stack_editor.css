.editor { display: flex; flex-direction: column; gap: 1rem; width: 44rem; text-align: start; }
.editor > * { margin-block: 0; }

/* Only this part scrolls, so the total and the target stay in view. Its padding is for focus rings. */
.workbench { display: grid; grid-template-columns: minmax(0, 1fr); grid-auto-rows: max-content; gap: inherit; margin: -4px; padding: 4px; overflow-y: auto; }

header { display: flex; flex-wrap: wrap; justify-content: space-between; gap: 0.5rem; }
h3 { margin: 0 0 0.5rem; color: var(--muted-foreground); font: 600 0.85rem var(--font-sans); }
footer { display: flex; flex-wrap: wrap; justify-content: end; gap: 0.5rem; }
hgroup { flex: 1 1 11rem; overflow-wrap: anywhere; }
.reading { min-width: 11rem; margin-inline-start: auto; text-align: end; }
.tray { min-height: 4.4rem; outline: none; }
.loaded > :global(li) { gap: 0; padding: 0.15rem; }
.spares { display: flex; flex-wrap: wrap; gap: 0.4rem; }
.spares button { padding-inline: 0.5rem; }
.spares button:disabled { opacity: 0.4; }

@media (width < 30rem) or (height < 40rem) {
  .editor { gap: 0.5rem; padding: 0.75rem; }
  .workbench { border-block: 1px solid var(--border); }
  .workbench :global(.barbell) { max-height: 18dvh; }
}
