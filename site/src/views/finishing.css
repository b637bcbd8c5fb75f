.checklist { display: grid; gap: 0.4rem; padding: 0; }
.checklist li { display: flex; gap: 0.5rem; align-items: center; }
.link { font-weight: 700; text-align: start; text-decoration: underline; white-space: normal; }
textarea { max-height: 12rem; }
