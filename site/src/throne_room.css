svg { display: block; width: 100%; height: auto; max-height: max(15rem, 100dvh - 25rem); overflow: visible; }

.window path { fill: #2a2454; stroke: var(--line); stroke-width: 5; }
.window .lead { fill: none; stroke-width: 3; }
.ledge { fill: #4a3d75; }
.floor { fill: #171029; transform: scaleX(3); transform-origin: center; }

.dais { transition: transform 0.55s ease; }
.beam { fill: var(--parchment); }
.gilt { fill: #c9962e; }
.velvet { fill: #6e1734; }
.cushion { fill: #a52a4c; }

@media (prefers-reduced-motion: no-preference) {
  .contested .throne { animation: wobble 0.22s ease-in-out infinite alternate; }
  .waiting { animation: hover 1.8s ease-in-out infinite alternate; }
}

@media (prefers-reduced-motion: reduce) {
  .dais { transition: none; }
}

@keyframes wobble {
  from { transform: rotate(-1.3deg); }
  to { transform: rotate(1.3deg); }
}

@keyframes hover {
  to { transform: translateY(-7px); }
}
