/* When there isn't room for them all, a reversed row stays scrolled to the newest note. */
.recent {
  display: flex;
  flex-direction: row-reverse;
  overflow: auto hidden;
  scrollbar-width: thin;
  outline-offset: -3px;
  height: 4.9rem;
  padding: 0.45rem 0.75rem 0.15rem;
  border: 1px solid var(--line);
  border-top: 0;
  border-bottom: 4px solid #6e1734;
  background: var(--wall);
}

p { margin: auto; color: var(--faint); font-size: 0.85rem; text-align: center; }

ol { display: flex; flex: 1; gap: 3px; margin: 0; padding: 0; list-style: none; }
li { display: flex; flex-direction: column; align-items: center; min-width: 1.35rem; margin: 0; line-height: 1.1; }
li.closes { margin-right: 0.8rem; }
li:last-child { margin-right: 0; }

.scale { display: flex; flex: 1; align-items: flex-end; width: 100%; }
.weight { width: 100%; min-height: 2px; border-radius: 3px; background: var(--tint); }
b { margin-top: 0.15rem; font: 700 0.85rem/1.1 var(--font-heading); }
small { height: 0.8rem; color: var(--gold); font-size: 0.64rem; }

@media (max-width: 60rem) {
  .recent { height: 4rem; border-bottom: 1px solid var(--line); border-radius: 0 0 14px 14px; }
}

@media (forced-colors: active) {
  .weight { background: CanvasText; }
}
