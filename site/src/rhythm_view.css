.rhythm {
  display: grid;
  grid-template-columns: repeat(calc(2 * var(--steps)), minmax(12px, 36px));
  grid-template-rows: 42px 60px 50px;
  justify-content: safe center;
  outline: none;
  user-select: none;
}

.lead, .partner { display: contents; }
.lead { color: var(--lead); }
.partner { color: var(--partner); }

/* A letter's bracket spans the steps that spell it. */
.letter {
  position: relative;
  display: grid;
  place-items: center;
  margin-inline: 4px;
  font: 700 1.4rem/1 var(--font-heading);
}

.letter::before {
  content: "";
  position: absolute;
  inset-inline: 0;
  height: 8px;
  border: 2px solid;
  opacity: 0.75;
}

.lead .letter { grid-row: 1; padding-bottom: 10px; }
.lead .letter::before { bottom: 0; border-bottom: 0; border-radius: 6px 6px 0 0; }
.partner .letter { grid-row: 3; padding-top: 12px; font-size: 1.8rem; }
.partner .letter::before { top: 0; border-top: 0; border-radius: 0 0 6px 6px; }
.letter.unreadable { color: var(--faint); }
.letter.unreadable::before { border-style: dashed; border-top: 0; }
.letter.ends-word { margin-right: 9px; }
.letter.ends-word + .letter { margin-left: 9px; }

.step {
  grid-row: 2;
  grid-column-end: span 2;
  display: flex;
  align-items: center;
  justify-content: center;
  color: var(--cream);
  pointer-events: none;
}

.step i { height: 13px; border-radius: 7px; background: currentColor; }
.step .dot { width: 13px; }
.step .dash { width: max(17px, 56%); }

.gap {
  grid-row: 2;
  grid-column-end: span 2;
  position: relative;
  min-width: 0;
  width: 100%;
  height: 100%;
  padding: 0;
  border-radius: 8px;
  background: none;
  cursor: pointer;
}

.gap::before {
  content: "";
  position: absolute;
  inset: 20px calc(50% - 1px);
  border-radius: 3px;
  background: var(--faint);
  opacity: 0.5;
  transition: inset 120ms, opacity 120ms;
}

@media (hover: hover) {
  .gap[data-pause="no_break"]:hover::before { inset-block: 8px; background: var(--partner); }
}

.gap:not([data-pause="no_break"])::before {
  inset: 6px calc(50% - 2px);
  background: var(--partner);
  box-shadow: 0 0 10px var(--partner);
  opacity: 1;
}

/* A word break is a double bar, as at the end of a passage of music. */
.gap.gap[data-pause="word_break"]::before {
  inset: 0 calc(50% - 5px);
  border-inline: 3px solid var(--gold);
  border-radius: 0;
  background: none;
  box-shadow: none;
  filter: drop-shadow(0 0 5px var(--gold));
}

.step i { transition: scale 200ms, box-shadow 200ms; }
.step.landing i { scale: 1.35; background: var(--gold); box-shadow: 0 0 14px var(--gold); transition-duration: 30ms; }

.gap.hinted { background: radial-gradient(closest-side, #f5c15a55, transparent); }
