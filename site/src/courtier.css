.courtier, .body, .stem { transition: transform 0.55s ease; }
.is-challenger { transition-duration: 0.25s; transition-timing-function: ease-out; }

.head, .stem, .flag { fill: var(--tint); transition-property: transform, fill; transition-duration: 0.55s; }
.is-sleeper :is(.head, .flag) { fill: oklch(62% 0.085 var(--hue)); }
.singing .head { fill: oklch(88% 0.13 var(--hue)); filter: drop-shadow(0 0 9px var(--tint)); transition: none; }
.is-challenger .head { stroke: #fff; stroke-width: 2.5; }

.face { fill: #1b1230; }
.face path { fill: none; stroke: #1b1230; stroke-width: 1.8; stroke-linecap: round; }

/* Without geometricPrecision, text is laid out again in each frame in which its size changes. */
text { text-anchor: middle; text-rendering: geometricPrecision; }
.name { fill: #1b1230; font: 700 19px var(--font-heading); }
.points { fill: var(--parchment); font-size: 15px; font-weight: 600; }
.is-dissenter .points { fill: var(--alarm); }
.role { fill: var(--faint); font-size: 11px; }

.crown { fill: #ffd96b; stroke: #7a5410; stroke-width: 1.2; stroke-linejoin: round; }
.jewel { fill: #c22a55; }

@media (max-width: 40rem), (max-height: 30rem) {
  .points { font-size: 22px; transform: translateY(5px); }
  .role { display: none; }
}

@media (prefers-reduced-motion: reduce) {
  .courtier, .body, .stem { transition: none; }
}
