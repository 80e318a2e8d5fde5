.aids.for-ruby { --accent-light: var(--ruby); }

.track { flex: 1; display: grid; align-content: center; --narrowest: 0px; }
.for-ruby :global(.rhythm) { grid-template-rows: 42px 36px; }
.for-player :global(.rhythm) { grid-template-rows: 0 36px 46px; }

/* The bracket of the letter that's still being tapped is left open on its right. */
.open :global(.letter:last-child)::before {
  border-right: 0;
  border-top-right-radius: 0;
  border-bottom-right-radius: 0;
}

.open :global(.ruby .letter:last-child)::before { border-top-style: dashed; }
.open :global(.player .letter:last-child)::before { border-bottom-style: dashed; }

.pads { display: flex; justify-content: center; gap: 8px; }
.pads button { flex: 0 1 150px; height: 52px; font-size: 1rem; touch-action: manipulation; }
i { height: 12px; border-radius: 6px; background: var(--ink, var(--gold)); }
.dot { width: 12px; }
.dash { width: 28px; }
