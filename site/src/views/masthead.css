.masthead { color: #f6f1e4; background: var(--forest); }
.masthead :global(:focus-visible) { outline-color: #d9a93c; }
.bar { display: flex; flex-wrap: wrap; gap: 0 0.3rem; align-items: center; min-height: 3.4rem; }
.wordmark { display: flex; gap: 0.55rem; align-items: center; min-height: 2.8rem; margin-right: auto; font: 1.15rem var(--font-heading); }

.summary { gap: 0.5rem 2rem; justify-content: space-between; padding-block: 0.4rem 0.6rem; }
h1 { margin: 0; font-size: clamp(1.8rem, 4vw, 2.6rem); overflow-wrap: anywhere; }
.totals { display: flex; gap: 2.2rem; margin: 0; }
dt { color: #b9cfc4; font-size: 0.78rem; font-weight: 400; }
dd { margin: 0; font: 1.9rem / 1.15 var(--font-heading); }

.steps { align-items: end; }
.steps :global([role="tablist"]) { flex: 1; flex-wrap: wrap; gap: 0; border: 0; box-shadow: none; }

.steps :global([role="tab"]) {
  gap: 0.45rem;
  height: 2.8rem;
  margin: 0;
  padding: 0 clamp(0.5rem, 2vw, 1.3rem);
  border: 0;
  border-radius: 0.6rem 0.6rem 0 0;
  color: #d7e4dc;
  box-shadow: none;
}

.steps :global([role="tab"]:hover) { background: #fff1; }
.steps :global([role="tab"][aria-selected="true"]) { color: var(--foreground); background: var(--desk); }
.step-number { opacity: 0.7; font: italic 1rem var(--font-heading); }
.waiting { min-width: 1.25rem; padding-inline: 0.3rem; border-radius: 1rem; color: #2b2000; background: #ecc25e; font-size: 0.75rem; font-weight: 700; line-height: 1.25rem; }
