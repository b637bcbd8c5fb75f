.paper {
  display: flow-root;
  min-width: 0;
  padding: 3rem;
  color: #1d211f;
  background: white;
  font: 0.9rem / 1.45 var(--font-heading);
  box-shadow: 0 1px 2px #0002, 0 12px 40px #0002;
  overflow-wrap: break-word;
  print-color-adjust: exact;
}

p, h2, ol, ul, dl, dd { margin: 0; padding: 0; }
section { margin-top: 1.7rem; }
.whole, tr, li { break-inside: avoid; }
h3, h4, .stay { break-after: avoid; }
h2 { font-size: 2.1rem; font-weight: 400; }
h3, .kicker { font: 700 0.7rem var(--font-sans); letter-spacing: 0.12em; text-transform: uppercase; }
h3 { margin: 0 0 0.7rem; padding-bottom: 0.35rem; border-bottom: 1px solid; }
h4 { margin: 0.8rem 0 0.3rem; font: italic 700 0.9rem var(--font-heading); }

.draft { margin-bottom: 1.5rem; padding: 0.6rem 0.9rem; border: 2px solid; color: #9a2f12; }

header { display: flex; flex-wrap: wrap; gap: 1rem; justify-content: space-between; align-items: end; }
address { font-style: normal; text-align: right; }

.figures { display: flex; flex-wrap: wrap; gap: 0.8rem; margin-top: 1rem; padding-top: 0.9rem; border-top: 3px double; }
.figures div { flex: 1 0 8rem; }
.figures:has(> :nth-child(5)) div { flex: 0 0 9.8rem; }
.figures dt { font: 0.75rem var(--font-sans); color: #555; }
.figures dd { font-size: 1.7rem; }

.attended { display: flex; flex-wrap: wrap; gap: 0.8rem; margin-top: 1rem; font-size: 0.82rem; }
.attended li { display: grid; flex: 1 0 11rem; align-content: start; }

table { width: 100%; border-collapse: collapse; font-size: 0.85rem; }
th, td { height: auto; padding: 0.22rem 0.4rem; border: 0; color: inherit; font-size: inherit; }
thead th { font: 0.7rem var(--font-sans); color: #555; vertical-align: bottom; white-space: normal; }
.running { display: none; font: 700 0.7rem var(--font-sans); }
.line td, .area td { border-bottom: 1px solid #e6e4de; white-space: nowrap; }
.line .title { min-width: 11rem; white-space: normal; overflow-wrap: anywhere; }
.line .line-area, .break { white-space: normal; }
.line .title:has(+ .line-area) { min-width: 7rem; }
.line .figure:has(.break) { min-width: 6rem; }
.figure, .running td { text-align: right; }
.stay > * { background: color-mix(in srgb, var(--school) 13%, white); font: 700 0.76rem / 1.6 var(--font-sans); }
.total > * { border-top: 1px solid; font-weight: 700; }
sup { font: 0.6rem / 0 var(--font-sans); color: #666; }

.given { margin-top: 0.5rem; }
.arithmetic { margin-top: 0.5rem; font-weight: 700; }
.notes li { display: grid; grid-template-columns: 1.5rem minmax(0, 1fr); padding-bottom: 0.2rem; font-size: 0.8rem; }
.short { columns: 16rem 2; column-gap: 1.5rem; }
.statement { white-space: pre-wrap; }
.signature { display: flex; gap: 2.5rem; padding-top: 3.2rem; }
.signature p { flex: 1; min-width: 0; padding-top: 0.3rem; border-top: 1px solid; }

@media screen {
  .courses, .areas { overflow-x: auto; }
}

@media screen and (width < 48rem) {
  .paper { padding: 1.2rem; }
  address { text-align: left; }
}

@media print {
  .paper { padding: 0; box-shadow: none; }
  .running { display: table-row; }
}
