.figure { stroke-linecap: round; stroke-linejoin: round; }

.ruby {
  --coat: #f0456c;
  --sleeve: #ff6d8c;
  --skin: #f2c09b;
  --hair: #38131a;
  --shoe: #ff2f5c;
  --leg: #f2c09b;
  --far-leg: #cf9a78;
  --far-sleeve: #c23254;
}

.player {
  --coat: #22b5ab;
  --sleeve: #46d6cb;
  --skin: #bd7d50;
  --hair: #170d12;
  --shoe: #fff4dc;
  --leg: #e9e2d0;
  --far-leg: #b9b2a8;
  --far-sleeve: #17887f;
}

.leg { fill: none; stroke: var(--leg); stroke-width: 14; }
.far .leg { stroke: var(--far-leg); }
.ruby .leg { stroke-width: 9.5; }
.shoe { fill: var(--shoe); }
.taps { stroke: #dfe8ff; stroke-width: 2.5; }

.arm { fill: none; stroke: var(--sleeve); stroke-width: 10; }
.far .arm { stroke: var(--far-sleeve); }
.ruby .arm { stroke-width: 8; }
.linen { fill: #fffaf0; }

.coat, .skirt { fill: var(--coat); }
.belt { fill: var(--gold); }
.bow { fill: #b4233f; }
.skin { fill: var(--skin); }
.hair { fill: var(--hair); }
.smile { fill: none; stroke: #7d1226; stroke-width: 1.6; }

.shaft { fill: none; stroke: #ead9b5; stroke-width: 2.5; }
.canopy { fill: #fff0d4; }
.stripe { fill: var(--coat); }
