.settled { --gap: 0.6rem; align-content: start; }
.unexplained { border-color: #d9a93c; box-shadow: 0 0 0 3px #d9a93c26; }
.unexplained > .row { align-items: end; }
