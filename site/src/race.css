.chart { --bars: clamp(5.5rem, 15vh, 9rem); position: relative; }

ol { display: grid; grid-template-columns: repeat(12, minmax(0, 1fr)); gap: 4px; margin: 0; padding: 0; list-style: none; }
li { display: grid; margin: 0; text-align: center; line-height: 1.25; }
li b { margin-top: 0.2rem; color: var(--tint); font-family: var(--font-heading); }
li small { font-size: 0.66rem; font-variant-numeric: tabular-nums; }

.column { display: flex; align-items: flex-end; height: var(--bars); border-bottom: 2px solid var(--tint); }
.bar { position: relative; width: 100%; border-radius: 4px 4px 0 0; background: oklch(55% 0.08 var(--hue)); }
:is(.ruler, .challenger) .bar { background: var(--tint); }
.challenger .bar { box-shadow: 0 0 0 2px #fff; }

.ruler .bar::before {
  content: "";
  position: absolute;
  inset: 0.35rem 20% auto;
  height: min(0.75rem, 60%);
  background: #1b1230;
  clip-path: var(--crown);
}

.track { position: absolute; inset: 0 0 auto; height: var(--bars); pointer-events: none; }

.rule { display: grid; place-items: center; padding: 0 2.5rem; color: var(--faint); font-size: 0.88rem; text-align: center; }

.goal {
  position: absolute;
  inset-inline: 0;
  margin: 0;
  border-bottom: 1px dashed var(--gold);
  color: var(--gold);
  font-size: 0.7rem;
  line-height: 1.3;
  text-align: right;
}

.goal span { padding: 0 0.25rem; border-radius: 3px; background: #1e1636d9; }
.summary { margin: 0; font-size: 0.88rem; }

.requirements { display: grid; grid-template-columns: 1fr 1fr; gap: 1rem; }
.requirements label { gap: 0.25rem; font-size: 0.8rem; }
.requirements label > span { display: flex; justify-content: space-between; }
.figure { color: var(--faint); font-weight: 400; font-variant-numeric: tabular-nums; }
progress { width: 100%; }

@media (forced-colors: active) {
  .bar { background: CanvasText; }
  :is(.ruler, .challenger) .bar { background: Highlight; }
  .challenger .bar { outline: 2px solid CanvasText; }
  .ruler .bar::before { background: HighlightText; }

  progress { height: 0.6rem; border: 1px solid CanvasText; background: Canvas; }
  progress::-webkit-progress-bar { height: 100%; }
  progress::-webkit-progress-value { height: 100%; border-radius: 0; background: Highlight; }
  progress::-moz-progress-bar { background: Highlight; }
}
