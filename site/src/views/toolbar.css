.toolbar { display: flex; color: inherit; background: none; }
