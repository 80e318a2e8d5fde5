.crown { fill: #2b0f2b; stroke: #c9953c; stroke-width: 2.5; }
.frame { fill: #6d1631; stroke: #e0ad4c; stroke-width: 3; }
.face { fill: #110818; stroke: #c9953c; stroke-width: 2; }
.soffit { fill: #ffd98e; opacity: 0.85; }

.name {
  fill: #fff0cf;
  font: 700 25px var(--font-heading);
  letter-spacing: 5px;
  text-anchor: middle;
  text-shadow: 0 0 6px #ff9d3c, 0 0 16px #ff6a2b;
}

/* Three rings of bulbs take turns to brighten, so that the light seems to run round the frame. */
.chaser {
  --lap: 1.5s;
  fill: none;
  stroke: #ffe9ad;
  stroke-width: 8.5;
  stroke-linecap: round;
  stroke-dasharray: 0 9;
  animation: chase var(--lap) step-end infinite;
}

.phase-1 { stroke-dashoffset: 3; animation-delay: calc(var(--lap) / -3); }
.phase-2 { stroke-dashoffset: 6; animation-delay: calc(var(--lap) / -1.5); }
.celebrating .chaser { --lap: 0.45s; stroke: #fffbe8; }

@keyframes chase {
  0% { opacity: 1; }
  33.3% { opacity: 0.5; }
}

.ruby { stroke: var(--ruby); }
.player { stroke: var(--player); }

.sign path { fill: none; stroke-linecap: round; transition: opacity 160ms; }
.halo { stroke-width: 2.1; opacity: 0; }
.glass { stroke-width: 0.86; opacity: 0.12; }
.filament { stroke: #fff; stroke-width: 0.46; opacity: 0; }
.dim .glass { opacity: 0.42; }
.lit .halo { opacity: 0.24; }
.lit .glass, .lit .filament { opacity: 1; }

@media (prefers-reduced-motion: reduce) {
  .chaser { animation: none; }
}
