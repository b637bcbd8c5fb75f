.pasted li { flex-wrap: wrap; }
.pasted .doubt { display: grid; flex: 1 0 100%; gap: 0.3rem; }
.pasted p { margin: 0; font-size: 0.9em; white-space: normal; }
