h2 b { color: var(--primary-text); font-size: 2.2em; line-height: 1; }
.savings { display: flex; flex-wrap: wrap; gap: 0.25rem 0.5rem; }
.caption { font-size: 0.8rem; }

@media (width < 34rem) {
  h2 { font-size: 1.05rem; }
}
