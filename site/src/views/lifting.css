.session {
  display: grid;
  grid-template: auto minmax(0, 1fr) auto / minmax(0, 1fr);
  gap: 0;
  width: 100%;
  max-width: none;
  height: 100dvh;
  max-height: none;
  margin: 0;
  padding: 1rem max(0.75rem, 50vw - 58dvh);
  border: 0;
  border-radius: 0;
}

header, footer { margin: 0; }
header, footer { display: flex; align-items: center; gap: 0.75rem; }
nav { display: flex; flex: 1; gap: 2px; min-width: 0; }

/* The padding makes a thin mark easy to press. */
.tick {
  flex: 1;
  min-width: 0;
  height: 2.25rem;
  padding: 0.9rem 0;
  background: var(--lifter) content-box;
  opacity: 0.25;
}

.tick.reached { opacity: 1; }
.stage h2 { font-size: clamp(1.6rem, 6vmin, 3rem); overflow-wrap: anywhere; }

/* Only this part scrolls, so the buttons stay in view. Its padding is for focus rings. */
.scroller { display: grid; grid-template-columns: minmax(0, 1fr); margin: 0 -4px; padding-inline: 4px; overflow-y: auto; }

.stage {
  container-type: inline-size;
  display: flex;
  flex-direction: column;
  justify-content: space-evenly;
  gap: 0.5rem;
  padding-block: 0.25rem;
  text-align: center;
}

/* The bar's picture gives up height to the notices. At its largest, it's as wide as the stage. */
.stage :global(.barbell) { flex: 1 1 0; height: 0; min-height: 2.5rem; max-height: 23.2cqw; }
.exact { color: var(--foreground); }
.large { font-size: clamp(1.35rem, 4vmin, 2.2rem); }
.remark { display: grid; align-content: start; gap: 0.25rem; min-height: 3.5rem; }
.remark :global(button) { min-height: max(44px, 2.75rem); }
.remark :global(.pin-warning) { flex-wrap: nowrap; }
footer button { flex: 1; min-height: 3.4rem; font-size: 1.2rem; }
footer [aria-disabled="true"] { opacity: 0.4; }
footer .primary { flex: 3; }

@media (height < 44rem) {
  .session { padding-block: 0.25rem; }
  .stage { gap: 0.25rem; }
  .remark { min-height: 2.75rem; }
  .remark :global(.notice) { padding-block: 0.2rem; }
  footer button { min-height: 2.75rem; }

  /* The note that the bar sits low gets its line from the space between the others. */
  .stage:has(:global(.low-note)) { row-gap: 2px; padding-block: 0; }
  .stage:has(:global(.low-note)) hgroup { gap: 0; }
  .stage:has(:global(.low-note)) :global(:is(hgroup > *, .total > *, .low-note)) { line-height: 1.05; }
}

/* A low window has the words beside the bar, so that most sets fit without scrolling. */
@media (height < 40rem) and (orientation: landscape) {
  .session { padding-inline: 0.75rem; }
  .stage { display: grid; grid-template-columns: repeat(2, minmax(0, 1fr)); align-content: space-evenly; align-items: center; gap: 0.25rem 1rem; }
  .stage h2 { font-size: max(1.25rem, 6dvh); }
  .stage > h2, .remark { grid-column: 1 / -1; }
  .stage :global(.barbell) { height: auto; max-height: 26dvh; }
  .large { font-size: max(1rem, 5dvh); }
  .remark { display: flex; }
  .remark :global(.notice) { flex: auto; }
  .remark :global(:is(.choices, .flag:only-child)) { flex-wrap: nowrap; }
}
