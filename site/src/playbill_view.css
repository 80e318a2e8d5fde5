.playbill {
  width: min(820px, 100vw - 24px);
  max-width: none;
  border: 3px double var(--gold);
  background: var(--panel);
  color: var(--cream);
}

header {
  display: flex;
  flex-wrap: nowrap;
  align-items: start;
  justify-content: space-between;
  gap: 12px;
}

h2 { margin: 0; color: var(--gold); font: italic 700 1.8rem var(--font-heading); }
h3 { margin: 0 0 8px; font: italic 500 1.25rem var(--font-heading); }
hgroup p { color: var(--faint); }

.acts { display: grid; grid-template-columns: repeat(auto-fit, minmax(210px, 1fr)); gap: 20px; }

.billing {
  display: flex;
  align-items: center;
  gap: 8px;
  width: 100%;
  padding: 10px 8px;
  border-top: 1px solid var(--line);
  border-radius: 0;
  font-family: var(--font-heading);
  cursor: pointer;
}

.billing:hover, .billing[aria-current="true"] { background: #262150; }
b { color: var(--ruby); }
.best { margin-left: auto; color: var(--player); font-weight: 700; }

@media (forced-colors: active) {
  .billing[aria-current="true"] {
    --ink: HighlightText;
    outline-color: CanvasText;
    background: Highlight;
  }

  b, .best { color: var(--ink); }
}
