.play { display: flex; flex-direction: column; gap: 10px; }
.lengths { color: var(--gold); font-style: normal; white-space: nowrap; }

.floor {
  flex: 1;
  display: grid;
  grid-template: "lead track" auto "partner track" auto / auto minmax(0, 1fr);
  align-content: center;
  column-gap: 12px;
}

/* A very long routine scrolls on a phone. An edge glows for as long as there's more beyond it. */
.track {
  grid-area: track;
  overflow-x: auto;
  background:
    linear-gradient(var(--panel) 0 0) left / 24px 100% no-repeat local,
    linear-gradient(var(--panel) 0 0) right / 24px 100% no-repeat local,
    linear-gradient(to right, #f5c15a66, transparent) left 1px top / 20px 100% no-repeat,
    linear-gradient(to left, #f5c15a66, transparent) right 1px top / 20px 100% no-repeat;
}

.floor .dance.lead { grid-area: lead; align-self: start; color: var(--lead); }

.floor .dance.partner {
  grid-area: partner;
  align-self: end;
  margin-bottom: 4px;
  color: var(--partner);
}

.verdict.is-answer { color: var(--partner); font-weight: 600; }

header { display: flex; justify-content: space-between; gap: 16px; }
hgroup { margin: 0; }

.found { flex: none; text-align: right; }
.found .eyebrow { white-space: nowrap; }

.found ul {
  display: flex;
  flex-wrap: wrap;
  justify-content: end;
  gap: 3px;
  width: 17em;
  max-height: 3.2em;
  margin: 0;
  padding: 0;
  overflow-y: auto;
  list-style: none;
}

.found li {
  margin: 0;
  padding: 1px 7px;
  border-radius: 5px;
  background: #1c3247;
  color: var(--partner);
  font: 700 0.8rem/1.4 var(--font-heading);
  white-space: nowrap;
}

h2 button {
  margin-left: 6px;
  font-family: var(--font-sans);
  font-style: normal;
  vertical-align: middle;
}

@media (max-width: 700px) {
  .play { gap: 6px; }
  .found ul { width: 9.5em; margin-left: auto; }
  .floor { grid-template: "track track" auto "lead partner" auto / 1fr 1fr; gap: 2px 8px; }
  .floor .dance.partner { margin-bottom: 0; }
}
