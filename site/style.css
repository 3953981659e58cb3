@import "stet/look";

/* Each view's own rules are in the sheet beside it, in src/views. */
@palette { color: #d9480f; gray: warm }

:root {
  --font-heading: "Avenir Next Condensed", "Roboto Condensed", "Arial Narrow", "Liberation Sans Narrow", sans-serif-condensed, sans-serif;
  --floor: light-dark(#f1eeea, #121110);
  --plate-edge: light-dark(#0005, #000a);
  --lifter-first: light-dark(#b93a09, #ff9a66);
  --lifter-second: light-dark(#0b6f80, #5fd0e0);
  scroll-padding-top: 5.5rem;
  print-color-adjust: exact;
}

html, body { background: var(--floor); }
h1, h2 { letter-spacing: 0.02em; text-transform: uppercase; }
h2 { margin: 0; font-size: 1.25rem; }

.lifter-first { --lifter: var(--lifter-first); }
.lifter-second { --lifter: var(--lifter-second); }

.paint-red { --paint: #d22f2f; --ink: #fff; }
.paint-blue { --paint: #2264d1; --ink: #fff; }
.paint-yellow { --paint: #f5c518; --ink: #221c00; }
.paint-green { --paint: #1b8545; --ink: #fff; }
.paint-white { --paint: #f7f5f0; --ink: #222; }
.paint-pink { --paint: #f2a3a3; --ink: #300; }
.paint-chrome { --paint: #d5e3ee; --ink: #123; }
.paint-iron { --paint: light-dark(#33373d, #555b65); --ink: #fff; }
.paint-olive { --paint: #66693c; --ink: #fff; }
.paint-rust { --paint: #96553a; --ink: #fff; }
.paint-zinc { --paint: #98a4b0; --ink: #10161c; }
.paint-brass { --paint: #cbb07a; --ink: #261c05; }
.paint-sage { --paint: #a9c0a5; --ink: #12200f; }
.paint-lilac { --paint: #c3b4d4; --ink: #1f1230; }

.plate-tag {
  display: inline-block;
  padding: 0.1em 0.5em;
  border: 1px solid var(--plate-edge);
  border-radius: 0.35em;
  background: var(--paint);
  color: var(--ink);
  font-size: 0.85em;
  font-weight: 700;
  line-height: 1.35;
  white-space: nowrap;
}

.lifter { color: var(--lifter); font-weight: 700; }

.panel {
  display: grid;
  grid-template-columns: minmax(0, 1fr);
  gap: 0.6rem;
  padding: 1rem;
  border: 1px solid var(--border);
  border-radius: 0.75rem;
  outline: none;
  background: var(--card);
}

.panel > header { display: flex; flex-wrap: wrap; align-items: baseline; justify-content: space-between; gap: 0 1rem; }
.panel > p { margin: 0; }

/* A number and its unit read as one field. */
.with-unit { display: flex; min-width: 0; }
.with-unit input { flex: 1; width: 0; min-width: 0; border-radius: var(--radius) 0 0 var(--radius); }
.with-unit select { flex: none; width: 3.7rem; margin-left: -1px; padding-inline: 0.5rem 1.5rem; border-radius: 0 var(--radius) var(--radius) 0; }

/* A line that runs under the whole of a set. */
.notice {
  display: flex;
  flex-wrap: wrap;
  grid-column: 1 / -1;
  align-items: center;
  justify-content: center;
  gap: 0.2rem 0.7rem;
  padding: 0.35rem 0.5rem;
  border-radius: var(--radius);
  background: light-dark(#fff1cc, #3a2c0a);
  color: light-dark(#6b4300, #ffd98a);
  font-size: 0.82rem;
}

.notice.quiet { padding-block: 0; background: none; color: var(--muted-foreground); }
.notice button { border: 1px solid var(--input); font-size: inherit; }

/* A printout is for the garage wall, so it has just the plan. */
@media print {
  .page :is(aside, form, .welcome, .jumps, .tools, .buttons), .page > header button { display: none !important; }
  .set { break-inside: avoid; }
}
