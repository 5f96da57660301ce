.picker { display: grid; grid-auto-flow: column; grid-auto-columns: minmax(0, 1fr); gap: 0.35rem; }
.picker .tile { justify-content: center; height: 2.1rem; padding: 0; font-weight: 600; }

h3 { color: var(--gold); }
p.task { margin-top: -0.4rem; font-size: 1rem; }

.allowance { display: flex; gap: 0.25rem; margin: 0; padding: 0; list-style: none; }

.allowance li {
  display: grid;
  flex: 0 1 2rem;
  place-items: center;
  margin: 0;
  aspect-ratio: 1;
  border: 1px dashed var(--input);
  border-radius: 50%;
  font: 700 0.85rem/1 var(--font-heading);
}

.allowance .spent { border: 0; background: var(--tint); color: #1b1230; }

.verdict { color: var(--alarm); font-size: 0.88rem; }
.verdict.is-open { color: var(--faint); }
.verdict.is-won { color: var(--gold); font-weight: 700; }

.actions { display: flex; flex-wrap: wrap; gap: 0.3rem; }
details { margin: 0; padding: 0; border: 0; }
summary { padding: 0; font-size: inherit; }
