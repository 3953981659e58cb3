.setting { display: grid; grid-template-columns: 1fr 8rem; align-items: center; gap: 0.5rem; }
.setting > * { grid-column: auto; }

.floor { --switch-size: 1.6rem; flex-direction: row-reverse; justify-content: space-between; margin-inline: -0.4rem; font-weight: inherit; }
