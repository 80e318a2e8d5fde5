.rehearsal { display: flex; flex-direction: column; gap: 8px; }
hgroup { margin: 0; }
.for-lead.for-lead { --accent-light: var(--lead); }

.track { flex: 1; display: grid; align-content: center; --narrowest: 0px; }
.track :global(.rhythm) { grid-template-rows: 42px 36px; }

/* The bracket of the letter that's still being tapped is left open on its right. */
.open :global(.letter:last-child)::before {
  border-right: 0;
  border-top-right-radius: 0;
  border-top-style: dashed;
}

.pads { display: flex; justify-content: center; gap: 8px; }
.pads button { flex: 0 1 150px; height: 52px; font-size: 1rem; touch-action: manipulation; }
i { height: 12px; border-radius: 6px; background: var(--gold); }
.dot { width: 12px; }
.dash { width: 28px; }
