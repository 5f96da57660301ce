/* A reversed column stays scrolled to its end, where the newest ruler is. */
.line { display: flex; flex-direction: column-reverse; max-height: 10rem; margin: -0.5rem -0.3rem -0.3rem; padding: 0.5rem 0.3rem 0.3rem; overflow-y: auto; }

ol { display: flex; flex-wrap: wrap; gap: 0.45rem 0.25rem; margin: 0; padding: 0; list-style: none; }
li { display: grid; gap: 2px; margin: 0; }
li > div { display: flex; align-items: center; gap: 0.25rem; }
li:not(:last-child) > div::after { content: "›"; color: var(--faint); }

.ruler {
  display: grid;
  flex: 1;
  padding: 0.1rem 0.45rem;
  border: 1px solid var(--tint, var(--line));
  border-radius: 6px;
  text-align: center;
  white-space: nowrap;
}

.ruler b { font: 700 0.88rem/1.25 var(--font-heading); }
.ruler small { color: inherit; font-size: 0.66rem; line-height: 1.25; }

.own .ruler { background: var(--tint); color: #1b1230; }
.own button { display: flex; flex: 1; padding: 0; border-radius: 6px; cursor: pointer; }
.own button:hover { filter: brightness(1.12); }

/* While one looks back, the ruler of the time has a crown and the others are hollow. */
.past button:not([aria-current]) .ruler { background: none; color: var(--tint); }
.own [aria-current="true"] .ruler { position: relative; border-color: var(--parchment); }

.own [aria-current="true"] .ruler::before {
  content: "";
  position: absolute;
  top: -0.5rem;
  left: 0.3rem;
  width: 0.95rem;
  height: 0.6rem;
  background: var(--gold);
  clip-path: var(--crown);
}

.replayed .ruler { color: var(--tint, var(--faint)); }

@media (forced-colors: active) {
  .own [aria-current="true"] .ruler { border-color: CanvasText; background: Highlight; color: HighlightText; }
  .own [aria-current="true"] .ruler::before { background: CanvasText; }
}
