/* A reversed column stays scrolled to its end, where the newest ruler is. */
.line { display: flex; flex-direction: column-reverse; max-height: 10rem; overflow-y: auto; }

ol { display: flex; flex-wrap: wrap; gap: 0.45rem 0.25rem; margin: 0; padding: 0; list-style: none; }
li { display: grid; gap: 2px; margin: 0; }
li > div { display: flex; align-items: center; gap: 0.25rem; }
li:not(:last-child) > div::after { content: "›"; color: var(--faint); }

.ruler {
  display: grid;
  flex: 1;
  padding: 0.1rem 0.45rem;
  border: 1px solid var(--tint, var(--line));
  border-radius: 6px;
  text-align: center;
  white-space: nowrap;
}

.ruler b { font: 700 0.88rem/1.25 var(--font-heading); }
.ruler small { color: inherit; font-size: 0.66rem; line-height: 1.25; }

.own .ruler { background: var(--tint); color: #1b1230; }
.echoed .ruler { color: var(--tint, var(--faint)); }

.replay { display: grid; grid-template-columns: minmax(0, 1fr) 13rem; gap: 0.75rem; align-items: center; }
.replay input { width: 100%; min-width: 0; }
