dl { display: block; margin: 0; font-size: 0.88rem; }
dt { color: var(--gold); font: 700 1rem var(--font-heading); }
dd { margin: 0.1rem 0 0.6rem; color: var(--faint); }
dd:last-child { margin-bottom: 0; }
