@import "stet/look";

@palette { color: #f5c15a }

:root {
  --night: #0d0b1e;
  --panel: #17142f;
  --line: #35305c;
  --faint: #9690bd;
  --cream: #fff4dc;
  --gold: #f5c15a;
  --ruby: #ff8fa3;
  --player: #6fe8dc;
  --radius: 8px;
  --font-heading: "Iowan Old Style", "Palatino Linotype", Palatino, Georgia, "Liberation Serif", serif;
}

body, .theater { background: var(--night); color: var(--cream); }

.theater { position: relative; display: flex; flex-direction: column; min-height: 100dvh; }

.bar {
  display: flex;
  align-items: center;
  justify-content: space-between;
  gap: 8px;
  padding: 8px 16px;
}

.bar h1 {
  margin: 0;
  color: var(--gold);
  font: italic 700 1.15rem/1.1 var(--font-heading);
  letter-spacing: 0;
}

.bar h1 span { white-space: nowrap; }
.bar nav { display: flex; gap: 6px; }
.bar button { min-width: var(--control-height); }

.house {
  flex: 1;
  display: grid;
  gap: 14px;
  width: min(100%, 1360px);
  margin-inline: auto;
  padding: 14px 16px;
}

.panel {
  min-width: 0;
  padding: 14px 18px;
  border: 1px solid var(--line);
  border-radius: 12px;
  background: var(--panel);
}

.panel h2 { margin: 0; font: italic 500 1.4rem/1.25 var(--font-heading); letter-spacing: 0; }

.theater .eyebrow {
  margin: 0 0 2px;
  color: var(--faint);
  font: 700 0.74rem/1.4 var(--font-sans);
  letter-spacing: 0.12em;
  text-transform: uppercase;
}

.aids { --accent-light: var(--player); display: flex; flex-direction: column; gap: 12px; }

.aids header {
  display: flex;
  flex-wrap: wrap;
  align-items: baseline;
  justify-content: space-between;
  column-gap: 8px;
  margin-bottom: 6px;
}

.aids small { color: var(--faint); }

.verdict { min-height: 1.5em; color: #d5d0f0; text-align: center; }
.verdict.is-answer { color: var(--player); font-weight: 600; }

.controls { display: flex; flex-wrap: wrap; gap: 8px; }
.onward { display: flex; gap: 8px; margin-left: auto; }

/* A dim button would swallow a click, and the keys wouldn't go back to the steps. */
.house button:disabled { pointer-events: none; }

button:not(.plain, .primary, .ghost) {
  border-color: var(--line);
  background: #221e42;
  color: var(--cream);
}

button:not(.plain, .primary, .ghost, :disabled):hover { background: #2e2957; }

button.primary {
  border-color: var(--gold);
  background: var(--gold);
  color: #2a1600;
  font-weight: 700;
}

button.primary:not(:disabled):hover { background: #ffd884; }

.toast { border-color: var(--line); background: #2e2957; color: var(--cream); }

.keys { color: var(--faint); font-size: 0.85rem; }

kbd {
  border-color: var(--line);
  background: var(--night);
  color: var(--cream);
  font-size: 1em;
  font-weight: 700;
}

.star { display: inline-flex; margin-right: 5px; color: var(--faint); vertical-align: -0.25em; }
.star svg { width: 16px; height: 16px; }
.star.silver { color: #dfe6f5; }
.star.gold { color: var(--gold); }
.star:not(.unearned) svg { fill: currentColor; }

.steps { display: inline-flex; align-items: center; gap: 2px; }
.steps i { height: 4px; border-radius: 2px; background: var(--ink, currentColor); }
.steps .dot { width: 4px; }
.steps .dash { width: 9px; }

@media (min-width: 1000px) {
  .house:has(.aids) { grid-template-columns: minmax(0, 1fr) 480px; }
}

/* On a wide screen, the bar's two ends sit in the sky on either side of the marquee. */
@media (min-width: 1200px) {
  .bar { position: absolute; inset: 0 0 auto; z-index: 1; align-items: start; padding-block: 12px; }
  .bar h1 { line-height: 32px; }
  .bar nav { flex-wrap: wrap; justify-content: end; max-width: max(250px, 50vw - 42dvh); }

  /* A dance-off's scorecard stays beside the round. */
  .theater:has(.scorecard) .stage { --rest-of-page: 410px; }
  .house:has(.scorecard) { grid-template-columns: 290px minmax(0, 1fr); }
  .house:has(.scorecard):has(.aids) { grid-template-columns: 290px minmax(0, 1fr) 380px; }
}

@media (max-width: 700px) {
  /* The buttons go under the title only if they don't fit beside it, even with it on two lines. */
  .bar { flex-wrap: wrap; gap: 6px; padding-inline: 12px; }
  .bar h1 { flex: 1 1 min-content; font-size: 1rem; }
  .house { align-content: start; gap: 8px; padding: 8px; }
  .panel { padding: 12px 10px; }
  .panel h2 { font-size: 1.15rem; }
  .verdict { display: grid; place-content: center; min-height: 3em; }
  .controls > *, .onward > * { flex: 1 1 auto; }
  .onward { flex-basis: 100%; }
}

/* A high-contrast theme drops shadows, and wipes any background that isn't one of its own colors.
   So a shape is filled with --ink, which is set only here, and no two kinds differ just by color. */
@media (forced-colors: active) {
  :root { --ink: CanvasText; }
  button { --ink: ButtonText; }
  button:disabled { --ink: GrayText; border-style: dashed; opacity: 1; }

  /* A silver star is half filled. */
  .star.star { position: relative; color: var(--ink); }
  .star.silver svg { fill: none; }

  .star.silver::before {
    content: "";
    position: absolute;
    inset: 0;
    background: var(--ink);
    clip-path: polygon(50% 8%, 37% 34%, 8% 39%, 29% 59%, 24% 88%, 50% 74%);
  }
}
