svg { display: block; width: 100%; height: auto; max-height: max(15rem, 100dvh - 27rem); overflow: visible; }

.window path { fill: #2a2454; stroke: var(--line); stroke-width: 5; }
.window.lit path { fill: oklch(46% 0.1 var(--hue)); transition: fill 1s; }
.window path.lead, .window.lit path.lead { fill: none; stroke-width: 3; }
.ledge { fill: #4a3d75; }
.floor { fill: #171029; transform: scaleX(3); transform-origin: center; }
.ray { stroke: var(--tint); stroke-width: 5; stroke-linecap: round; opacity: 0; }

.dais { transition: transform 0.55s ease; }
.beam { fill: var(--parchment); }
.gilt { fill: #c9962e; }
.velvet { fill: #6e1734; }
.cushion { fill: #a52a4c; }

/* In one column the keyboard is at the foot of the window, and the whole room fits above it. */
@media (max-width: 60rem) {
  svg { max-height: max(15rem, 100dvh - 22rem); }
}

@media (max-width: 60rem) and (max-height: 30rem) {
  svg { max-height: calc(100dvh - 10.5rem); }
}

@media (prefers-reduced-motion: no-preference) {
  .contested .throne { animation: wobble 0.22s ease-in-out infinite alternate; }
  .ray { animation: burst 1.1s ease-out; }
  .waiting { animation: hover 1.8s ease-in-out infinite alternate; }
}

@media (prefers-reduced-motion: reduce) {
  .dais { transition: none; }
}

/* A past moment appears at once, and stands still. */
.still :global(*) { transition: none !important; }
.still :is(.throne, .waiting) { animation-play-state: paused; }
.still .fanfare { visibility: hidden; }

@keyframes wobble {
  from { transform: rotate(-1.3deg); }
  to { transform: rotate(1.3deg); }
}

@keyframes burst {
  from { opacity: 1; }
  to { transform: translateY(-130px); }
}

@keyframes hover {
  to { transform: translateY(-7px); }
}

/* A picture keeps its colors in any theme, so it keeps the wall behind them too. */
@media (forced-colors: active) {
  svg { forced-color-adjust: none; background: var(--wall); }
}
