.book { flex: 1; display: flex; flex-direction: column; }
.book.book header { align-items: center; }

input[type="search"] {
  flex: 1;
  width: 6rem;
  min-width: 0;
  min-height: 30px;
  height: 30px;
  margin-inline: 4px;
  padding-inline: 8px;
  border-color: var(--line);
  background: var(--night);
}

label { color: var(--faint); font-size: 0.85rem; font-weight: 400; }

/* The list scrolls in whatever room is left, so that the page keeps its height. */
.entries {
  flex: 1 0 84px;
  overflow-y: auto;
  scrollbar-color: var(--line) transparent;
  contain: size;
}

.invitation { padding-top: 6px; color: var(--faint); font-size: 0.9rem; }

ul { display: flex; flex-wrap: wrap; gap: 4px; margin: 4px 0 0; padding: 0; list-style: none; }
li { margin: 0; }

.entry {
  display: grid;
  justify-items: center;
  gap: 3px;
  padding: 4px 8px 6px;
  border-radius: 6px;
  background: #1e1a3b;
  color: #d5d0f0;
}

button.entry { color: var(--player); box-shadow: inset 0 0 0 1px; cursor: pointer; }
b { font: 700 0.85rem/1 var(--font-heading); letter-spacing: 0.04em; }

@media (max-width: 999px) {
  .entries { flex-basis: 150px; }
}
