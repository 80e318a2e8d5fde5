.chart { display: grid; grid-template-columns: repeat(auto-fill, minmax(45px, 1fr)); gap: 4px; }

button {
  display: grid;
  place-content: center;
  justify-items: center;
  gap: 4px;
  height: 42px;
  border: 1px solid color-mix(in srgb, var(--accent-light) 70%, transparent);
  border-radius: 6px;
  background: color-mix(in srgb, var(--accent-light) 16%, transparent);
  color: var(--accent-light);
  cursor: pointer;
}

button:enabled:hover { background: color-mix(in srgb, var(--accent-light) 32%, transparent); }

button:disabled {
  border-color: transparent;
  background: #1e1a3b;
  color: #aca6d2;
  opacity: 1;
  cursor: default;
}

b { font: 700 1rem/1 var(--font-heading); }

@media (forced-colors: active) {
  button:disabled { --ink: CanvasText; border-color: Canvas; color: var(--ink); }

  button:enabled, button:enabled:hover {
    --ink: HighlightText;
    forced-color-adjust: none;
    border-color: Highlight;
    outline-color: CanvasText;
    background: Highlight;
    color: var(--ink);
  }
}
