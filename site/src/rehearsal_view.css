.rehearsal { display: flex; flex-direction: column; gap: 8px; }
hgroup { margin: 0; }
