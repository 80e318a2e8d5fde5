.stage {
  --rest-of-page: 400px;
  flex: none;
  position: relative;
  /* It leaves room for the panels below, and never gets so tall that the marquee is cropped. */
  height: max(200px, min(100dvh - var(--rest-of-page), 58dvh, 69vw));
  overflow: hidden;
}

svg {
  position: absolute;
  inset: 0;
  width: 100%;
  max-width: none;
  height: 100%;
  will-change: transform;
}

.rain {
  --tile: 240px;
  position: absolute;
  inset: calc(-1 * var(--tile)) -10% 0;
  background: url(./rain.svg) 0 0 / var(--tile);
  transform: skewX(-9deg);
  animation: fall 0.5s linear infinite;
  pointer-events: none;
}

.near { opacity: 0.3; }
.far { --tile: 150px; opacity: 0.2; animation-duration: 0.55s; }

@keyframes fall {
  to { transform: skewX(-9deg) translateY(var(--tile)); }
}

@media (min-width: 1200px) {
  .stage { --rest-of-page: 360px; }
}

@media (prefers-reduced-motion: reduce) {
  .rain { animation: none; }
}
