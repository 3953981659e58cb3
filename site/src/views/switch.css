button { padding-inline: 0.4rem; }
button :global(svg) { width: var(--switch-size); height: var(--switch-size); }
button[aria-checked="true"] { background: var(--foreground); color: var(--background); }

@media (pointer: coarse) {
  button { min-height: 44px; }
}
