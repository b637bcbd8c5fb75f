@import "stet/look";

@palette { color: #1d5c4a; gray: warm }

:root {
  --font-heading: "Iowan Old Style", "Palatino Linotype", Charter, Georgia, "Liberation Serif", serif;
  --desk: light-dark(#f5f2ea, #0d100e);
  --forest: #143d33;
}

html, body { background: var(--desk); }
h1, h2, h3 { font-family: var(--font-heading); font-weight: 400; letter-spacing: -0.01em; }
h2 { font-size: 1.7rem; }
h3 { font-size: 1.3rem; }

/* White text can be read on each of these. */
.school-0 { --school: #b4532a; }
.school-1 { --school: #2f6bb0; }
.school-2 { --school: #287a5b; }
.school-3 { --school: #8250b5; }
.school-4 { --school: #8c6a0c; }
.school-5 { --school: #b53f72; }

.school-name::before {
  content: "";
  display: inline-block;
  width: 0.65em;
  height: 0.65em;
  margin-right: 0.45em;
  border-radius: 50%;
  background: var(--school);
}

.bar, .workspace { max-width: 76rem; margin-inline: auto; padding-inline: clamp(1rem, 3vw, 2rem); }
.workspace { padding-block: 2rem 4rem; }
.step { display: grid; grid-template-columns: minmax(0, 1fr); gap: 2.2rem; align-content: start; }
.next { justify-self: end; min-height: 2.6rem; padding-inline: 1.1rem; border: 1px solid var(--input); background: var(--card); }
.heading { display: flex; flex-wrap: wrap; gap: 0.6rem; align-items: end; }
.heading hgroup { flex: 1 1 18rem; }
.cards { display: grid; grid-template-columns: repeat(auto-fill, minmax(min(20rem, 100%), 1fr)); gap: 1rem; }
.wide-dialog { width: 46rem; max-width: calc(100vw - 1rem); }
.wide-dialog form { max-width: none; }
.fields { display: grid; grid-template-columns: repeat(auto-fit, minmax(12rem, 1fr)); gap: 1rem; align-items: start; }

@media screen {
  :not(.step-report) > .preview { display: none; }
  .step-report { display: grid; grid-template-columns: minmax(0, 1fr); gap: 1.5rem; align-items: start; }
}

@media screen and (width >= 72rem) {
  .step-report { grid-template-columns: 19rem minmax(0, 1fr); }
  .step-report > .step { position: sticky; top: 1rem; }
}

@page {
  margin: 16mm;
  @bottom-right { content: "Page " counter(page) " of " counter(pages); font: 8pt sans-serif; }
}

@media print {
  html, body { background: white; }
  .screen-only { display: none !important; }
  .workspace { max-width: none; padding: 0; }
}
