.editor { width: 44rem; text-align: start; }
header { display: flex; flex-wrap: wrap; justify-content: space-between; gap: 0.5rem; }
h3 { margin: 0 0 0.5rem; color: var(--muted-foreground); font: 600 0.85rem var(--font-sans); }
footer { display: flex; flex-wrap: wrap; justify-content: end; gap: 0.5rem; }
.reading { margin-inline-start: auto; text-align: end; }
.tray { min-height: 4.4rem; outline: none; }
.loaded > :global(li) { gap: 0; padding: 0.15rem; }
.spares { display: flex; flex-wrap: wrap; gap: 0.4rem; }
.spares button { padding-inline: 0.5rem; }
.spares button:disabled { opacity: 0.4; }
