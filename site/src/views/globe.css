.globe {
  position: relative;
  width: clamp(13rem, 100svh - 31rem, 20rem);
  aspect-ratio: 1;
  margin: auto;
  border-radius: 50%;
  box-shadow: 0 0 0 1px #5f86c455, 0 0 40px #3d6cc044;
  cursor: grab;
  touch-action: pan-y;
  user-select: none;
}

canvas, svg { position: absolute; inset: 0; width: 100%; height: 100% }
canvas { border-radius: 50% }
svg { overflow: visible }

text {
  fill: var(--cream);
  stroke: var(--night);
  stroke-width: 2;
  paint-order: stroke;
  font: 6.5px var(--mono);
  text-anchor: middle;
  dominant-baseline: central;
}

.route { fill: none; stroke: var(--amber); stroke-width: 0.5; opacity: 0.55 }
.route.tuned { stroke: var(--green); stroke-width: 1.5; stroke-dasharray: 4 2; opacity: 1 }
.home circle { fill: var(--cream) }
.pin line { stroke: var(--cream); stroke-width: 0.8 }
.pin circle { fill: var(--needle); stroke: #7a1c0a; stroke-width: 0.5 }

@media (prefers-reduced-motion: no-preference) {
  .route.tuned { animation: arrive 0.5s linear 10 }
}

@keyframes arrive { to { stroke-dashoffset: 6 } }
