.set {
  display: grid;
  flex: 1;
  grid-template-columns: minmax(0, 1fr);
  align-items: center;
  gap: 0.5rem 1rem;
  min-width: 0;
  padding-block: 0.4rem;
}

.aim, .loading { display: grid; grid-template-columns: minmax(0, 1fr); gap: 0.4rem; }
.loading { justify-self: center; width: 100%; max-width: 28rem; }
.who { display: flex; align-items: center; gap: 0.1rem; }
.what { display: grid; grid-template-columns: 8.4rem auto 2.7rem; align-items: center; justify-content: start; gap: 0.4rem; }
.what input { padding-inline: 0; text-align: center; }

.who select {
  field-sizing: content;
  width: auto;
  min-width: 0;
  padding-inline: 0.3rem 1.7rem;
  border-color: transparent;
  background-color: transparent;
  box-shadow: none;
  text-overflow: ellipsis;
}

.who select:last-child { flex: none; }
.who select:hover { border-color: var(--border); }

.position {
  display: grid;
  flex: none;
  place-content: center;
  width: 1.7rem;
  height: 1.7rem;
  border: 2px solid var(--lifter);
  border-radius: 50%;
  color: var(--lifter);
  font: 700 1rem var(--font-heading);
}

.position.work { background: var(--lifter); color: var(--card); }
.outcome { display: flex; flex-wrap: wrap; align-items: center; justify-content: space-between; gap: 0.4rem; }
.tools { display: flex; }
.pin { padding-inline: 0.4rem; }
.pin[aria-pressed="true"] { background: var(--foreground); color: var(--background); }
.exact { --switch-size: 1.4rem; justify-self: start; }

@media print {
  .exact[aria-checked="false"] { display: none; }
}

@container sets (width >= 40rem) {
  .set { grid-template-columns: 14rem minmax(0, 1fr) 11rem; }
  .outcome { flex-direction: column; align-items: end; text-align: end; }
}
