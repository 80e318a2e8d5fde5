.lobby {
  display: grid;
  align-content: center;
  align-items: center;
  gap: 18px 40px;
  padding: 20px clamp(18px, 4vw, 56px);
}

.lobby h2 { font-size: clamp(1.35rem, 2.2vw, 1.75rem); }

.pitch { display: grid; gap: 14px; }
ol { display: grid; gap: 5px; margin: 0; padding-left: 1.3em; color: #d5d0f0; font-size: 1rem; }
li { margin: 0; }
li::marker { color: var(--gold); }
.ruby { color: var(--ruby); }
.player { color: var(--player); }
.controls button { height: 44px; padding-inline: 22px; font-size: 1.05rem; }

.refusal { color: var(--gold); }

figure { display: grid; gap: 8px; margin: 0; }
figure button { justify-self: center; }
.keys { grid-column: 1 / -1; }

.curtain-call {
  display: grid;
  place-content: center;
  justify-items: center;
  gap: 14px;
  text-align: center;
}

.curtain-call h2 { font-size: 1.8rem; }
.stars { display: flex; flex-wrap: wrap; justify-content: center; }
.stars :global(.star svg) { width: 30px; height: 30px; }

@media (min-width: 900px) {
  .lobby { grid-template-columns: minmax(0, 1fr) 380px; }
}
