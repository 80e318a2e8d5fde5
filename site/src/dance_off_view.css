.round { display: flex; flex-direction: column; gap: 8px; }

header { display: grid; grid-template-columns: 1fr auto; align-items: baseline; gap: 0 16px; }
header h2 { grid-column: 1 / -1; }
.ruby { color: var(--ruby); }
.player { color: var(--player); }
.dropped { color: var(--gold); }

.track { flex: 1; display: grid; align-content: center; --narrowest: 0px; }

/* A break that only one word has is a bar on that word's side, with its point on the other. */
.moved {
  grid-row: 2;
  grid-column-end: span 2;
  display: flex;
  flex-direction: column;
  align-items: center;
  gap: 2px;
  font-size: 0.75rem;
  font-weight: 700;
  line-height: 1;
}

.moved.player { flex-direction: column-reverse; }

.moved::before {
  content: "";
  flex: 1;
  width: 3px;
  border-radius: 3px;
  background: var(--ink, currentColor);
  box-shadow: 0 0 10px;
}

.win { color: var(--player); }
.loss { color: var(--ruby); }
.tie { color: var(--gold); }
.result { font: italic 700 1.3rem/1.2 var(--font-heading); text-align: center; }

.finish { flex: 1; display: grid; place-content: center; justify-items: center; gap: 8px; outline: none; }
.finish :global(svg) { width: 64px; height: 64px; filter: drop-shadow(0 0 12px); }
.finish .result { font-size: 2rem; }
.finish p:last-child { color: var(--cream); }
