h2 b { color: var(--primary-text); font-size: 2.2em; line-height: 1; }
.caption { font-size: 0.8rem; }

.timeline {
  display: grid;
  grid-auto-columns: minmax(3.1rem, 1fr);
  gap: 3px;
  overflow-x: auto;
}

.stay { padding: 0.2rem 0; overflow: hidden; font-size: 0.75rem; text-align: center; }

.stop {
  display: grid;
  justify-content: center;
  justify-items: center;
  gap: 0;
  margin-top: 3px;
  padding: 0.2rem 0;
  border-top: 3px solid var(--lifter);
  border-radius: 0 0 4px 4px;
  outline-offset: -2px;
  line-height: 1.25;
  white-space: nowrap;
}

.stop:hover { background: var(--muted); }
.stop small { font-size: 0.72rem; }

@media (width < 34rem) {
  h2 { font-size: 1.05rem; }
  .timeline { grid-auto-columns: minmax(2.1rem, 1fr); }
  .stay { font-size: 0.65rem; white-space: normal; }
  .stop small { display: none; }
}
