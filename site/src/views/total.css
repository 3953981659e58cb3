.total { display: grid; margin: 0; }
strong { font: 700 2.1em/1.1 var(--font-heading); white-space: nowrap; }
small { color: var(--muted-foreground); font-size: 0.85em; }
