.trail {
  position: absolute;
  width: 100%;
  height: 100%;
  overflow: visible;
  stroke: color-mix(in oklab, var(--ball) 85%, black);
  stroke-linecap: round;
  pointer-events: none;
}

.color-hint { stroke: var(--ink); }
.path { stroke-width: 2.5; stroke-dasharray: 6 7; }
.steady .path { stroke: var(--ball); stroke-width: 5; stroke-dasharray: none; opacity: 0.8; }
.exit { stroke-width: 3; stroke-dasharray: 0 8; opacity: 0.7; }
.ring { r: calc(var(--dot) * 0.54); fill: none; stroke-width: 3; }

.miss {
  fill: var(--alarm);
  stroke: var(--paper);
  stroke-width: 6;
  paint-order: stroke;
  font: 700 34px var(--font-sans);
  text-anchor: middle;
  dominant-baseline: central;
}

/* They fade as a group, so that lines which overlap are no darker than one. */
.crossed-out-lines { opacity: 0.3; }
.faint { stroke: var(--ink); stroke-width: 1.5; stroke-dasharray: 4 4; }

/* A line keeps a tint of its ball, and is near enough to the ink to show on any paper. */
@media (forced-colors: active) {
  .trail, .steady .path { stroke: color-mix(in oklab, var(--ball, var(--ink)) 60%, var(--ink)); }
  .steady .path, .exit, .crossed-out-lines { opacity: 1; }
  .miss { fill: var(--ink); }
  .faint { stroke: GrayText; }
}
