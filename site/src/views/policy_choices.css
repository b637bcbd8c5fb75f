.group { display: grid; gap: 0.7rem; padding-top: 1rem; border-top: 1px solid var(--border); }

.option {
  display: grid;
  grid-template-columns: auto 1fr auto;
  gap: 0.2rem 0.6rem;
  align-content: start;
  align-items: center;
  padding: 0.8rem 1rem;
  border: 1px solid var(--border);
  border-radius: var(--radius);
  background: var(--card);
  cursor: pointer;
}

.option:has(:checked) { border-color: var(--primary); box-shadow: 0 0 0 1px var(--primary); }
.option strong { grid-column: 2; }
.option small { grid-column: 2 / -1; }
.would-be { color: var(--muted-foreground); font: 1.25rem var(--font-heading); }
.option:has(:checked) .would-be { color: var(--primary-text); font-weight: 700; }

@media (width >= 60rem) {
  .group { grid-template-columns: 12rem repeat(3, minmax(0, 1fr)); }
}
