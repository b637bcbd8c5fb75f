.school-tabs { flex-wrap: wrap; row-gap: 0; }
.transcript { display: grid; grid-template-columns: minmax(0, 1fr); gap: 1rem; align-items: start; }

@media (width >= 68rem) {
  .transcript { grid-template-columns: 20rem minmax(0, 1fr); }
  .entry { position: sticky; top: 1rem; }
}
