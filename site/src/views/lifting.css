.session {
  display: grid;
  grid-template: auto 1fr auto / minmax(0, 1fr);
  width: 100vw;
  max-width: none;
  height: 100dvh;
  max-height: none;
  margin: 0;
  padding: 1rem max(0.75rem, 50vw - 58dvh);
  border: 0;
  border-radius: 0;
}

header, footer { display: flex; align-items: center; gap: 0.75rem; }
nav { display: flex; flex: 1; gap: 2px; min-width: 0; }

/* The padding makes a thin mark easy to press. */
.tick {
  flex: 1;
  min-width: 0;
  height: 2.25rem;
  padding: 0.9rem 0;
  background: var(--lifter) content-box;
  opacity: 0.25;
}

.tick.reached { opacity: 1; }
.stage { display: grid; grid-template-columns: minmax(0, 1fr); align-content: space-evenly; gap: 0.5rem; text-align: center; }
.stage h2 { font-size: clamp(1.6rem, 6vmin, 3rem); }
.large { font-size: clamp(1.35rem, 4vmin, 2.2rem); }
.remark { display: grid; align-content: start; gap: 0.25rem; min-height: 2.6rem; }
footer button { flex: 1; min-height: 3.4rem; font-size: 1.2rem; }
footer [aria-disabled="true"] { opacity: 0.4; }
footer .primary { flex: 3; }

/* A low window has the words beside the bar, so that nothing has to be scrolled to. */
@media (height < 40rem) and (orientation: landscape) {
  .session { gap: 0; padding: 0.25rem 0.75rem; }
  .stage { grid-template-columns: repeat(2, minmax(0, 1fr)); align-items: center; gap: 0.25rem 1rem; }
  .stage > h2, .remark { grid-column: 1 / -1; }
  .stage :global(.barbell) { max-height: 26dvh; }
  .large { font-size: max(1rem, 5dvh); }
  footer button { min-height: 2.75rem; }
}
