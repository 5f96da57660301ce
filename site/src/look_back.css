/* Its height never changes, so that nothing moves from under a finger. */
.look-back {
  display: grid;
  grid-template: 2rem 2rem / auto minmax(0, 1fr);
  gap: 0.2rem 0.4rem;
  align-items: center;
  margin: 0.4rem 0 0;
  padding: 0.2rem 0.75rem 0.4rem;
  border: 1px solid var(--line);
  border-radius: 14px;
  background: var(--wall);
}

p { margin: 0; }
.look-back > .hint { grid-area: 1 / 1 / -1 / -1; text-align: center; }

label { display: flex; grid-column: 1 / -1; gap: 0.6rem; align-items: center; font-size: 0.88rem; white-space: nowrap; }
input { flex: 1; width: 100%; min-width: 0; }
.steps, .actions { display: flex; gap: 0.3rem; align-items: center; }
.actions { justify-content: flex-end; }
.listen { min-width: 7.5rem; }

.looking-back {
  position: absolute;
  top: 1.15rem;
  left: 1rem;
  padding: 0.1rem 0.6rem;
  border-radius: 1rem;
  background: var(--gold);
  color: #1b1230;
  font-size: 0.85rem;
  font-weight: 600;
  font-variant-numeric: tabular-nums;
  white-space: nowrap;
}

@container room (max-width: 50rem) {
  .looking-back { top: 0.4rem; left: 0.4rem; padding: 0.1rem 0.35rem; border-radius: 7px; font-size: 0.68rem; line-height: 1.15; }
  .looking-back span { display: block; }
}

@media (max-width: 60rem) and (max-height: 30rem) {
  .looking-back { top: 2.4rem; }
}

/* Where there's little room, the steps are arrows beside the slider. */
@media (max-width: 44rem), (60rem < width < 68rem) {
  .look-back { grid-template-columns: minmax(0, 1fr) auto; margin-top: 0.3rem; padding: 0.15rem 0.45rem 0.25rem; }
  label { grid-column: 1; padding-left: 0.2rem; }
  .steps span { position: absolute; width: 1px; height: 1px; overflow: hidden; clip-path: inset(50%); }
  .actions { grid-column: 1 / -1; justify-content: center; }
  .actions button { flex: auto; padding-inline: 0.2rem; font-size: min(0.8125rem, 3.7vw); white-space: nowrap; }
  .actions .listen { flex: 0 0 36%; min-width: 0; }
}
