.gap {
  grid-row: 2;
  grid-column-end: span 2;
  position: relative;
  min-width: 0;
  width: 100%;
  height: 100%;
  padding: 0;
  border-radius: 8px;
  background: none;
  cursor: pointer;
  touch-action: manipulation;
}

.gap::before {
  content: "";
  position: absolute;
  inset: 20px calc(50% - 1px);
  border-radius: 3px;
  background: var(--ink, var(--faint));
  opacity: 0.5;
  transition: inset 120ms, opacity 120ms;
}

@media (hover: hover) {
  .gap[data-pause="no_break"]:hover::before { inset-block: 8px; background: var(--player); }
}

.gap:not([data-pause="no_break"]) { cursor: ew-resize; touch-action: pan-y; }

.gap:not([data-pause="no_break"])::before {
  inset: 6px calc(50% - 1.5px);
  background: var(--ink, var(--player));
  box-shadow: 0 0 10px var(--player);
  opacity: 1;
}

/* A word break is a double bar, as at the end of a passage of music. */
.gap.gap[data-pause="word_break"]::before {
  inset: 0 calc(50% - 3.5px);
  border-inline: 2px solid var(--gold);
  border-radius: 0;
  background: none;
  box-shadow: none;
  filter: drop-shadow(0 0 5px var(--gold));
}

.gap.hinted { background: radial-gradient(closest-side, #f5c15a55, transparent); }

@media (forced-colors: active) {
  /* The theme gives each button a border, which here would run through the steps. */
  .gap { border: 0; }

  /* Under the mouse, an empty gap stays short, or it would pass for a letter break. */
  .gap[data-pause="no_break"]:hover::before { inset-block: 20px; background: var(--ink); opacity: 1; }
  .gap.gap[data-pause="word_break"]::before { filter: none; }

  .gap.hinted::after {
    content: "";
    position: absolute;
    inset: 0 calc(50% - 8px);
    border-block: 2px solid;
  }
}
