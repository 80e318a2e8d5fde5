.rhythm {
  display: grid;
  grid-template-columns: repeat(calc(2 * var(--steps)), minmax(var(--narrowest, 8px), 36px));
  grid-template-rows: 42px 60px 50px;
  justify-content: safe center;
  outline: none;
  user-select: none;
}

.ruby, .player { display: contents; }
.ruby { color: var(--ruby); }
.player { color: var(--player); }

/* A letter's bracket spans the steps that spell it. */
.letter {
  position: relative;
  display: grid;
  place-items: center;
  min-width: 0;
  margin-inline: 4px;
  font: 700 1.4rem/1 var(--font-heading);
}

.letter::before {
  content: "";
  position: absolute;
  inset-inline: 0;
  height: 8px;
  border: 2px solid;
  opacity: 0.75;
}

.ruby .letter { grid-row: 1; padding-bottom: 10px; }
.ruby .letter::before { bottom: 0; border-bottom: 0; border-radius: 6px 6px 0 0; }
.player .letter { grid-row: 3; padding-top: 12px; font-size: 1.8rem; }
.player .letter::before { top: 0; border-top: 0; border-radius: 0 0 6px 6px; }
.letter.unreadable { color: var(--faint); }
.letter.unreadable::before { border-style: dashed; border-top: 0; }
.letter.ends-word { margin-right: 6px; }
.letter.ends-word + .letter { margin-left: 6px; }

.step {
  grid-row: 2;
  grid-column-end: span 2;
  container-type: inline-size;
  display: flex;
  align-items: center;
  justify-content: center;
  color: var(--cream);
  pointer-events: none;
}

/* A dash stays well over twice as long as a dot, however narrow the steps get. */
.step i {
  height: min(13px, 29cqw);
  border-radius: 7px;
  background: var(--ink, currentColor);
  transition: scale 200ms, box-shadow 200ms;
}

.step .dot { width: min(13px, 29cqw); }
.step .dash { width: min(40px, 68cqw); }

.step.landing i {
  scale: 1.35;
  background: var(--ink, var(--gold));
  box-shadow: 0 0 14px var(--gold);
  transition-duration: 30ms;
}

@media (max-width: 700px) {
  .rhythm { grid-template-rows: 34px 52px 42px; }
  .letter { margin-inline: 2px; font-size: 1.15rem; }
  .player .letter { font-size: 1.4rem; }
}
