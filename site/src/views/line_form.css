.line-form { display: grid; gap: 0.8rem; }
.when, .printed { display: grid; grid-template-columns: repeat(2, minmax(0, 1fr)); gap: 0.8rem; }
.printed label:is(:first-child, :last-child) { grid-column: 1 / -1; }
.outcome { min-height: 2lh; margin: 0; }
