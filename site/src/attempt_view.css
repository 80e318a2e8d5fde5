.floor {
  flex: 1;
  display: grid;
  grid-template: "ruby track" auto "player track" auto / auto minmax(0, 1fr);
  align-content: center;
  column-gap: 12px;
}

/* A very long routine scrolls on a phone. An edge glows for as long as there's more beyond it. */
.track {
  grid-area: track;
  overflow-x: auto;
  background:
    linear-gradient(var(--panel) 0 0) left / 24px 100% no-repeat local,
    linear-gradient(var(--panel) 0 0) right / 24px 100% no-repeat local,
    linear-gradient(to right, #f5c15a66, transparent) left 1px top / 20px 100% no-repeat,
    linear-gradient(to left, #f5c15a66, transparent) right 1px top / 20px 100% no-repeat;
}

.floor .dance.ruby { grid-area: ruby; align-self: start; color: var(--ruby); }

.floor .dance.player {
  grid-area: player;
  align-self: end;
  margin-bottom: 4px;
  color: var(--player);
}

@media (max-width: 700px) {
  .floor { grid-template: "track track" auto "ruby player" auto / 1fr 1fr; gap: 2px 8px; }
  .floor .dance.player { margin-bottom: 0; }
}
