.barbell { display: block; width: 100%; }
.shaft { fill: light-dark(#9aa0a6, #7d838a); }
.knurling { stroke: #0004; stroke-width: 8; stroke-dasharray: 1 2; }
.sleeve { fill: light-dark(#b7bcc2, #9aa0a6); }
.collar { fill: var(--primary); }
.collar-screw { fill: none; stroke: var(--primary); stroke-width: 2.5; stroke-linecap: round; }
.plate rect { fill: var(--paint); stroke: var(--plate-edge); }

.plate text {
  fill: var(--ink);
  font-weight: 700;
  text-anchor: middle;
  dominant-baseline: central;
}
