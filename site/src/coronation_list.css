.why { display: grid; gap: 0.25rem; }
.why h4 { margin: 0; color: var(--gold); font: 700 0.95rem var(--font-heading); }
.why ol { display: flex; flex-wrap: wrap; gap: 0.25rem; margin: 0; padding: 0; list-style: none; }
.why li { display: block; margin: 0; padding: 0.05rem 0.35rem; border-radius: 6px; background: var(--muted); font-size: 0.82rem; white-space: nowrap; }
.why b { color: var(--tint); font-family: var(--font-heading); }
.why .against { color: var(--alarm); }
