.choices { display: flex; flex-wrap: wrap; align-items: center; justify-content: center; gap: 0.4rem; }
button { font-size: inherit; }
.quiet { padding-block: 0; background: none; color: var(--muted-foreground); }
.quiet button:not(:hover) { border-color: transparent; background: none; box-shadow: none; color: inherit; }
.flag button[aria-pressed="true"] { border-color: transparent; background: var(--foreground); color: var(--background); }
