.choices { display: flex; flex-wrap: wrap; align-items: center; justify-content: center; gap: 0.4rem; }
.flag button[aria-pressed="true"] { border-color: transparent; background: var(--foreground); color: var(--background); }
