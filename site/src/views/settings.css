.setting { display: grid; grid-template-columns: 1fr 8rem; align-items: center; gap: 0.5rem; }
.setting > * { grid-column: auto; }
