@import "stet/look";

@palette { color: #e8b64c }

:root {
  --night: #140e24;
  --wall: #1e1636;
  --line: #372c58;
  --gold: #f0c35a;
  --parchment: #f3ecdd;
  --faint: #b3a8cf;
  --alarm: #ff9a8a;
  --crown: polygon(0 100%, 0 15%, 27% 55%, 50% 0, 73% 55%, 100% 15%, 100% 100%);
  --font-heading: "Iowan Old Style", "Palatino Linotype", Palatino, Georgia, "Liberation Serif", serif;
  background: var(--night);
}

body { background: var(--night); }

/* Hues go round the circle of fifths, so that related keys have related colors. */
.note-0 { --hue: 25; }
.note-7 { --hue: 55; }
.note-2 { --hue: 85; }
.note-9 { --hue: 115; }
.note-4 { --hue: 145; }
.note-11 { --hue: 175; }
.note-6 { --hue: 205; }
.note-1 { --hue: 235; }
.note-8 { --hue: 265; }
.note-3 { --hue: 295; }
.note-10 { --hue: 325; }
.note-5 { --hue: 355; }
[class*="note-"] { --tint: oklch(78% 0.13 var(--hue)); }

/* The room is always dark, and Stet's own parts take its colors. */
:root:has(.page), .page {
  --background: var(--wall);
  --card: var(--wall);
  --border: var(--line);
  --foreground: var(--parchment);
  --muted-foreground: var(--faint);
  --muted: #2a2049;
  --accent: #332858;
  --secondary: #2a2049;
  --input: #7a6ca6;
}

.page {
  max-width: 84rem;
  margin: 0 auto;
  padding: 0 1.25rem 3rem;
  background: none;
  color: var(--parchment);
  outline: none;
}

.masthead {
  display: flex;
  flex-wrap: wrap;
  align-items: center;
  justify-content: space-between;
  gap: 0.25rem 1rem;
  padding: 0.7rem 0;
}

h1, h2, h3 { margin: 0; font-family: var(--font-heading); }
.masthead h1 { color: var(--gold); font-size: 1.5rem; }

.proclamation { padding-top: 0.8rem; text-align: center; }
.proclamation h2 { font-size: 1.9rem; line-height: 1.15; }
.proclamation p { margin: 0; color: var(--faint); }

.room {
  container: room / inline-size;
  position: relative;
  overflow: hidden;
  border: 1px solid var(--line);
  border-radius: 14px 14px 0 0;
  background: linear-gradient(#1a1231, #261b46);
}

main { display: grid; grid-template-columns: minmax(0, 1fr) 24.5rem; gap: 1rem; align-items: start; }
.wing { display: grid; grid-template-columns: minmax(0, 1fr); gap: 1rem; }

.panel {
  display: grid;
  grid-template-columns: minmax(0, 1fr);
  gap: 0.6rem;
  align-content: start;
  margin: 0;
  padding: 0.9rem 1rem 1rem;
  border: 1px solid var(--line);
  border-radius: 14px;
  background: var(--wall);
}

.panel header { display: flex; align-items: center; justify-content: space-between; gap: 0.5rem; }
.panel h2 { font-size: 1.15rem; }
.panel p { margin: 0; }

.panel h3 { font-size: 1rem; }

.tile {
  display: flex;
  align-items: center;
  justify-content: flex-start;
  gap: 0.5rem;
  padding: 0.4rem 0.55rem;
  border: 1px solid var(--line);
  border-radius: 9px;
  background: var(--muted);
  font-size: 0.88rem;
  line-height: 1.25;
  text-align: left;
}

.tile:hover, .tile[aria-pressed="true"] { border-color: var(--gold); }
.tile svg { flex: none; color: var(--gold); }
.tile small { display: block; color: var(--faint); font-size: 0.74rem; }
.hint { color: var(--faint); font-size: 0.82rem; }

.activities { padding-top: 0.3rem; }
.activities [role="tabpanel"] { display: grid; grid-template-columns: minmax(0, 1fr); gap: 0.5rem; margin: 0; padding: 0; }

/* In one column, the keyboard stays at the foot of the window while the rest scrolls. */
@media (max-width: 60rem) {
  .page { padding: 0 0.5rem; }
  .masthead { padding: 0.45rem 0.1rem; }
  .masthead h1 { font-size: 1.15rem; }
  main { display: flex; flex-direction: column; gap: 0; align-items: stretch; }
  .wing, .hall { display: contents; }
  .panel { margin-top: 0.5rem; }
  .proclamation { padding-top: 0.5rem; }
  .proclamation h2 { font-size: 1.4rem; }
  .activities { order: 1; }
  .race { order: 2; }
  .ledger { order: 3; }
  .primer { order: 4; margin-bottom: 0.5rem; }
  html { scroll-padding-bottom: calc(clamp(7.5rem, 17vh, 11rem) + 0.5rem); }
}

@media (max-width: 30rem) {
  .masthead { column-gap: 0.4rem; }
  .masthead h1 { font-size: 1.05rem; }
  .tile { padding-block: 0.2rem; }
  .activities [role="tabpanel"] { gap: 0.35rem; }
  .proclamation p { font-size: min(1em, 3.8vw); }

  /* The headline makes room for the note that's being looked back at. */
  .room:has(.looking-back) h2 { padding-left: max(0rem, 26.9rem - 100vw); font-size: min(1.4rem, 6vw); line-height: 1.61rem; }
}

/* A phone on its side has little height, so the headline takes one line. */
@media (max-width: 60rem) and (max-height: 30rem) {
  .masthead { padding: 0.25rem 0.1rem; }
  .proclamation { display: flex; gap: 0.75rem; align-items: baseline; justify-content: center; }
  html { scroll-padding-bottom: 6.5rem; }
}

@media (forced-colors: active) {
  .tile[aria-pressed="true"] { border-color: CanvasText; background: Highlight; }
  .tile :is(svg, small) { color: inherit; }
}
