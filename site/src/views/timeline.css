.strip { display: grid; gap: 3px; }
.stay { display: flex; justify-content: center; padding: 0.2rem 0; font-size: 0.75rem; }

.stop {
  display: grid;
  justify-content: center;
  justify-items: center;
  gap: 0;
  margin-top: 3px;
  padding: 0.2rem 0;
  border-top: 3px solid var(--lifter);
  border-radius: 0 0 4px 4px;
  outline-offset: -2px;
  scroll-snap-align: start;
  line-height: 1.25;
  white-space: nowrap;
}

.stop:hover { background: var(--muted); }
.stop small { font-size: 0.72rem; }

.timeline { --column: max(3.1rem, var(--letters) * 0.45rem); overflow-x: auto; scroll-snap-type: x mandatory; }
.timeline .strip { grid-auto-columns: minmax(var(--column), 1fr); min-width: min-content; }

/* Only whole columns are in view, and a long block's label stays among them, so none is cut off. */
.scrolls { width: calc(round(down, 100% + 3px, var(--column) + 3px) - 3px); }
.timeline .stay span { position: sticky; inset-inline: 0; padding-inline: 0.15em; }

.pager { display: flex; margin-top: 0.3rem; outline: none; }
.later { margin-inline-start: auto; }

@media screen and (width < 34rem) {
  .timeline { --column: max(2.1rem, var(--letters) * 0.39rem); }
  .stay { font-size: 0.65rem; }
  .stop small { display: none; }
}

/* Paper can't scroll, so it has the sets in rows, and its labels shrink to fit their columns. */
.on-paper { container-type: inline-size; display: none; }
.on-paper .strip { grid-template-columns: repeat(var(--columns), minmax(0, 1fr)); break-inside: avoid; }
.on-paper .strip + .strip { margin-top: 0.75rem; }
.on-paper .stay { font-size: min(0.75rem, 145cqw / var(--columns) / var(--letters)); }
.on-paper .stop small { font-size: min(0.72rem, 20cqw / var(--columns)); }

.was-on { --notch: 4px; border-start-start-radius: 0; border-end-start-radius: 0; }
.stays-on { --point: 4px; border-start-end-radius: 0; border-end-end-radius: 0; }

.was-on, .stays-on {
  clip-path: polygon(0 0, calc(100% - var(--point, 0px)) 0, 100% 50%, calc(100% - var(--point, 0px)) 100%, 0 100%, var(--notch, 0px) 50%);
}

@media print {
  .on-screen { display: none; }
  .on-paper { display: block; }
}
