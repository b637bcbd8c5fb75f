.settled { --gap: 0.6rem; align-content: start; }
