.scorecard { display: flex; flex-direction: column; gap: 6px; }
header { display: grid; grid-template-columns: 1fr auto; align-items: baseline; gap: 0; }
header h2 { grid-column: 1 / -1; }

.totals { color: var(--faint); font-size: 1.05rem; }
.ruby { color: var(--ruby); }
.player { color: var(--player); }

.scorecard :global(:is(th, td, tr)) { height: auto; background: none; }
.scorecard :global(:is(th, td)) { padding: 2px 3px; border-color: var(--line); font-size: 0.85rem; }
.scorecard :global(th) { color: var(--faint); }
.scorecard :global(:is(th, td):first-child) { text-align: start; }

.no-pairs, .help, .record { color: var(--faint); font-size: 0.85rem; }
.help { display: flex; justify-content: space-between; gap: 8px; padding-inline: 3px; }
.help .ruby { white-space: nowrap; }
.record { margin-top: auto; }
.controls button { flex: 1 1 auto; }

.scorecard, .rules { grid-column: 1 / -1; }

ul {
  display: grid;
  grid-template-columns: repeat(auto-fit, minmax(240px, 1fr));
  gap: 8px 24px;
  margin: 4px 0 0;
  padding: 0;
  color: #d5d0f0;
  list-style: none;
}

li { margin: 0; }
li b { color: var(--gold); }

@media (min-width: 1200px) {
  .scorecard { grid-area: 1 / 1; padding-inline: 14px; }
}
