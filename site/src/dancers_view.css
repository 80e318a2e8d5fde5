.reflection { opacity: 0.2; }
.shadow { fill: #07051a; opacity: 0.4; }

.click { fill: none; stroke: #fff2b8; stroke-width: 2.5; stroke-linecap: round; }
.splash ellipse { fill: none; stroke: #bfe3ff; stroke-width: 2; }
.splash circle { fill: #cdeaff; }

.resting .body { animation: sway 1.6s ease-in-out infinite alternate; }
.resting.player .body { animation-duration: 1.9s; }

@keyframes sway {
  to { transform: skewX(-1.6deg) scaleY(0.99); }
}

@media (prefers-reduced-motion: reduce) {
  .resting .body { animation: none; }
}
