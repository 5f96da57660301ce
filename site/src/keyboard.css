.keyboard {
  --step-size: 1.25rem;
  position: relative;
  height: clamp(7.5rem, 17vh, 11rem);
  touch-action: none;
  user-select: none;
  -webkit-user-select: none;
  cursor: pointer;
}

.key {
  position: absolute;
  top: 0;
  display: flex;
  flex-direction: column;
  align-items: center;
  justify-content: flex-end;
  gap: 0.1rem;
  min-width: 0;
  padding: 0 0 0.45rem;
  border: 1px solid var(--night);
  border-top: 0;
  border-radius: 0 0 8px 8px;
  background: linear-gradient(#d9cfc0, #fbf5e8 22%);
  box-shadow: inset 0 -6px 0 var(--tint);
  color: #2a1f3d;
  line-height: 1.2;
  transition: none;
}

.key.black {
  z-index: 1;
  background: linear-gradient(#120c20, #2f2547);
  box-shadow: inset 0 -5px 0 var(--tint), 0 3px 5px #0007;
  color: #f3ecdd;
}

.key.down { background: var(--tint); color: #1b1230; }
.key:focus-visible { outline: 3px solid var(--gold); outline-offset: -3px; }
.key b { font: 700 1rem/1.2 var(--font-heading); }

/* The computer's key looks like one, so that it isn't taken for a note's name. */
.key small {
  width: 1.1rem;
  border: 1px solid;
  border-radius: 3px;
  color: inherit;
  font: 0.68rem/1.25 ui-monospace, monospace;
  text-align: center;
  text-transform: lowercase;
  opacity: 0.65;
}

/* The row is as high with a number as without, so that no name or crown moves. */
.marks { display: flex; flex: none; gap: 0.2rem; align-items: center; justify-content: center; width: 100%; height: var(--step-size); }

.step {
  flex: none;
  width: var(--step-size);
  border-radius: 50%;
  background: #2a1f3d;
  color: #fbf5e8;
  font: 700 calc(var(--step-size) * 0.8) / var(--step-size) var(--font-sans);
  text-align: center;
}

.black .step { background: #fbf5e8; color: #1b1230; }
.home .step { background: var(--gold); color: #1b1230; }

/* On a phone it still fits between two black keys. */
.key.home::before {
  content: "";
  width: min(1.1rem, 3.3vw);
  height: 0.85rem;
  margin-bottom: 0.15rem;
  background: #c98f12;
  clip-path: var(--crown);
}

@media (max-width: 60rem) {
  .keyboard { position: sticky; bottom: 0; z-index: 5; order: 5; margin-inline: -0.5rem; border-top: 4px solid #6e1734; background: var(--night); }
}

@media (max-width: 60rem) and (max-height: 30rem) {
  .keyboard { --step-size: 1.1rem; height: 5.75rem; }
  .key { gap: 0; padding-bottom: 0.4rem; }
  .key b { line-height: 1.1; }
  .key.home::before { height: 0.6rem; margin-bottom: 0; }
}

@media (hover: none) {
  .key small { display: none; }
}

@media (max-width: 40rem) {
  .key.black b { font-size: 0.72rem; }
  .keyboard { --step-size: 1.1rem; }
  .marks { gap: 1px; }
  .key small { width: 0.9rem; }
}

/* A black key is too narrow for two marks side by side. */
@media (max-width: 33rem) {
  .key.black { gap: 0; }
  .black .step { position: absolute; top: 0.15rem; }
  .key.black.home::before { height: 0.6rem; margin-bottom: 0; }
}

/* A piano is black and white in any theme. The theme's highlight may be close to either, so a held
   key also has a ring of the opposite color. */
@media (forced-colors: active) {
  .key { forced-color-adjust: none; border-color: #000; background: #fff; box-shadow: none; color: #000; }
  .key.black { background: #000; box-shadow: none; color: #fff; }

  .key.down {
    background: linear-gradient(Highlight, Highlight) Canvas;
    box-shadow: inset 0 0 0 1px Highlight, inset 0 0 0 4px HighlightText;
    color: HighlightText;
  }

  .key:focus-visible { outline: 3px dashed; outline-offset: -5px; }
  .key small { opacity: 1; }
  .key.home::before { background: #8a5a00; }
  .key.home:is(.black, .down)::before { background: currentColor; }
}
