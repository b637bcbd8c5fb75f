.timeline {
  display: grid;
  grid-template-columns: fit-content(28%) minmax(0, 1fr);
  gap: 0.35rem 0.9rem;
  align-items: center;
  margin: 0;
  font: 0.8rem / 1.2 var(--font-sans);
}

.years { grid-column: 2; display: flex; color: var(--muted-foreground); font-size: 0.72rem; }
.years span { flex: 1; min-width: 0; padding-left: 0.3rem; border-left: 1px solid var(--input); }
.name { overflow-wrap: anywhere; }
.track { position: relative; height: 0.75rem; border-radius: 1rem; background: var(--muted); }
.track i { position: absolute; inset-block: 0; border-radius: inherit; background: var(--school); }
