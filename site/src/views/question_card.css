.question { border-color: #d9a93c; box-shadow: 0 0 0 3px #d9a93c26; }
.sides, .choices { display: grid; grid-template-columns: repeat(auto-fit, minmax(13rem, 1fr)); gap: 0.7rem; }
.side-parts { display: grid; gap: 0.6rem; align-content: center; padding: 0.8rem; border-radius: var(--radius); background: var(--desk); }

.choice {
  display: grid;
  grid-template-columns: minmax(0, 1fr);
  gap: 0.15rem;
  align-content: start;
  padding: 0.8rem;
  border: 1px solid var(--input);
  border-radius: var(--radius);
  text-align: start;
}

.choice:hover { border-color: var(--primary); box-shadow: 0 0 0 1px var(--primary); }
.choice small { color: var(--muted-foreground); }
.sketch { display: grid; gap: 2px; width: 7rem; height: 1.1rem; margin-bottom: 0.4rem; }
.sketch i { border-radius: 2px; background: var(--school); }
