/* The table's cards pull a lone button in with negative margins, which would make two overlap. */
button { margin-inline: 0; }

@media (width < 40rem) {
  .taken { font-size: 0.75rem; }
}
