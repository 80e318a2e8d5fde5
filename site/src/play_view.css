.play { display: flex; flex-direction: column; gap: 10px; }
.lengths { color: var(--gold); font-style: normal; white-space: nowrap; }

header { display: flex; justify-content: space-between; gap: 16px; }
hgroup { margin: 0; }

.found { flex: none; text-align: right; }
.found .eyebrow { white-space: nowrap; }


.found label {
  width: fit-content;
  margin-left: auto;
  padding-block: 3px;
  gap: 6px;
  color: var(--faint);
  font-size: 0.85rem;
  font-weight: 400;
  white-space: nowrap;
}

.found ul {
  display: flex;
  flex-wrap: wrap;
  justify-content: end;
  gap: 3px;
  width: 17em;
  max-height: 3.2em;
  margin: 0;
  padding: 0;
  overflow-y: auto;
  list-style: none;
}

.found li {
  margin: 0;
  padding: 1px 7px;
  border-radius: 5px;
  background: #1c3247;
  color: var(--player);
  font: 700 0.8rem/1.4 var(--font-heading);
  white-space: nowrap;
}

h2 button {
  margin-left: 6px;
  font-family: var(--font-sans);
  font-style: normal;
  vertical-align: middle;
}

/* The switch goes beside the count, so that the panel stays within the window. */
@media (min-width: 1200px) {
  .found { display: grid; grid-template-columns: auto auto; align-content: start; gap: 1px 14px; }
  .found label { padding-block: 0; }
  .found ul { grid-column: span 2; margin-left: auto; }
}

@media (max-width: 700px) {
  .play { gap: 6px; }
  header { gap: 8px; }
  .found ul { width: 9.5em; margin-left: auto; }
}

/* Without an edge, two answers would read as one phrase. */
@media (forced-colors: active) {
  .found li { border: 1px solid; }
}
