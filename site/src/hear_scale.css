/* It stands in the room's corner, so that it takes no height from what's below. */
.hear-scale { position: absolute; z-index: 1; top: 1rem; right: 1rem; border: 1px solid var(--input); }
.hear-scale[aria-pressed="true"] { border-color: var(--gold); }
.hear-scale:disabled { border-color: var(--line); color: var(--input); opacity: 1; }
.hear-scale :global(svg) { fill: currentColor; }
.hear-scale:enabled :global(svg) { color: var(--gold); }

/* A past moment appears at once. */
.hear-scale.still { transition: none; }

/* Where the headline needs the whole width, it goes below that, in front of a window. */
@container room (max-width: 44rem) {
  .hear-scale { top: auto; right: 0.3rem; gap: 0.25rem; margin-top: 0.25rem; padding-inline: 0.4rem; }
}

@media (max-width: 60rem) and (max-height: 30rem) {
  .hear-scale { top: auto; margin-top: 0.25rem; }
}

@media (forced-colors: active) {
  .hear-scale:enabled :global(svg) { color: inherit; }
}
