.part { display: grid; grid-template-columns: minmax(0, 1fr) 4.2rem; align-items: center; }
.label { display: grid; grid-column: 1 / -1; overflow-wrap: anywhere; }
.label small { color: var(--muted-foreground); }
.earns { text-align: end; }
.ruler { border-radius: 3px; background: var(--muted); }
.ruler i { display: block; height: 0.7rem; border: 1px solid var(--school); border-radius: inherit; background: var(--school); }
.ruler .unearned { background: repeating-linear-gradient(135deg, var(--school) 0 1px, transparent 1px 5px); }
