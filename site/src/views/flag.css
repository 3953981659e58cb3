.choices { display: flex; flex-wrap: wrap; align-items: center; justify-content: center; gap: 0.4rem; }
.quiet { padding-block: 0; background: none; color: var(--muted-foreground); }
.flag button[aria-pressed="true"] { border-color: transparent; background: var(--foreground); color: var(--background); }
