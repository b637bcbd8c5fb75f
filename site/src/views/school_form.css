.pairs { grid-template-columns: repeat(auto-fit, minmax(15rem, 1fr)); }
.bands { display: grid; grid-template-columns: repeat(6, minmax(0, 1fr)); gap: 0.5rem; }
.bands label { gap: 0.1rem; }

@media (width < 40rem) {
  .bands { grid-template-columns: repeat(3, minmax(0, 1fr)); }
}
