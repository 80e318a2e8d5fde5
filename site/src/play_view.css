.play { display: flex; flex-direction: column; gap: 10px; }
.lengths { color: var(--gold); font-style: normal; white-space: nowrap; }
.floor { flex: 1; display: grid; align-content: center; overflow-x: auto; }
.verdict.is-answer { color: var(--partner); font-weight: 600; }
