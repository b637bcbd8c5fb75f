.welcome {
  display: grid;
  grid-template-columns: repeat(auto-fit, minmax(min(24rem, 100%), 1fr));
  gap: 3.5rem;
  align-items: center;
  min-height: 72dvh;
}

.pitch { --gap: 1.4rem; }
h1 { font-size: clamp(2.3rem, 5vw, 3.9rem); line-height: 1.05; }
em { color: var(--primary-text); }
p { max-width: 31rem; font-size: 1.1rem; line-height: 1.55; }
button { min-height: 2.9rem; padding-inline: 1.3rem; font-size: 1rem; }
button:not(.primary) { border: 1px solid var(--input); background: var(--card); }

/* The shadows are three transcripts, lying under the one report. */
.glimpse {
  margin-right: 1.5rem;
  padding: clamp(1.1rem, 3vw, 2.3rem);
  color: #1d211f;
  background: white;
  box-shadow: 0 0 2px #0004, 0.5rem 0.5rem #b9d6c9, 1rem 1rem #bccfe6, 1.5rem 1.5rem #e6c3b2;
}

h2 { margin: 0 0 1.2rem; padding-bottom: 0.6rem; border-bottom: 3px double; }
ul { margin: 1.5rem 0 0; padding: 0; }
li { display: grid; grid-template-columns: 1fr 2.8rem 2rem 4rem; align-items: center; padding-block: 0.7rem; border-top: 1px solid #e6e4de; }
li span { display: grid; }
li small { color: #666; }
b { font: 1.6rem / 1.1 var(--font-heading); }
.before b { color: var(--school); }
