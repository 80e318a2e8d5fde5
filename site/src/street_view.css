.brass { fill: none; stroke: #d6a24a; stroke-width: 2; }
.puddle { fill: #9fb4ff; fill-opacity: 0.08; stroke: #cfd8ff; stroke-opacity: 0.13; }

.diner { color: #ff5c8a; }
.telegraph { color: #5cc8ff; }
.shop-window { fill: currentColor; opacity: 0.14; }
.awning { stroke: currentColor; stroke-width: 26; stroke-dasharray: 20 20; opacity: 0.25; }

.neon {
  fill: #fff;
  font: 500 24px var(--font-sans);
  letter-spacing: 7px;
  text-anchor: middle;
  text-shadow: 0 0 4px currentColor, 0 0 10px currentColor, 0 0 22px currentColor;
  opacity: 0.85;
}

.toe { color: #7a2444; }
.heel { color: #1c5560; }
.poster { fill: currentColor; stroke: #d6a24a; stroke-width: 3; }

.poster-title {
  fill: #ffe9bd;
  font: 700 19px var(--font-heading);
  letter-spacing: 3px;
  text-anchor: middle;
}
