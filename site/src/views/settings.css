.setting { display: grid; grid-template-columns: 1fr 8rem; align-items: center; gap: 0.5rem; }
.setting > * { grid-column: auto; }

.floor { justify-content: space-between; margin-inline: -0.4rem; padding-inline: 0.4rem; font-weight: inherit; }
.floor :global(svg) { width: 1.6rem; height: 1.6rem; }
.floor[aria-checked="true"] { background: var(--foreground); color: var(--background); }

@media (pointer: coarse) {
  .floor { min-height: 44px; }
}
