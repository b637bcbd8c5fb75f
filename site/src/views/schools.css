.school { padding: 0 0 1.1rem; overflow: hidden; align-content: start; }
.school > * { margin: 0; padding-inline: 1.1rem; }
.school header { display: flex; gap: 0; align-items: center; min-height: 4.4rem; color: white; background: var(--school); }
.school header div { flex: 1; padding-block: 0.6rem; overflow-wrap: anywhere; }
.school header :is(button, small) { color: inherit; }
.school header button:hover { background: #0003; }
h3 { margin: 0; }
.facts { --gap: 0.35rem; }

.key { display: grid; grid-template-columns: repeat(auto-fill, minmax(4.7rem, 1fr)); gap: 0.3rem; }
.key div { padding: 0.25rem 0.1rem; border: 1px solid var(--border); border-radius: 0.35rem; font-size: 0.75rem; text-align: center; }
.key dt { color: var(--muted-foreground); font-weight: 400; overflow-wrap: anywhere; }
.key dd { margin: 0; font-weight: 600; }
