.play { display: flex; flex-direction: column; gap: 10px; }
.lengths { color: var(--gold); font-style: normal; white-space: nowrap; }

.floor {
  flex: 1;
  display: grid;
  grid-template: "lead track" auto "partner track" auto / auto minmax(0, 1fr);
  align-content: center;
  column-gap: 12px;
}

.track { grid-area: track; overflow-x: auto; }
.floor .dance.lead { grid-area: lead; align-self: start; color: var(--lead); }
.floor .dance.partner { grid-area: partner; align-self: end; margin-bottom: 4px; color: var(--partner); }

.verdict.is-answer { color: var(--partner); font-weight: 600; }
