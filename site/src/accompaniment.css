.drone-switch { font-size: 0.9rem; }
.volume { display: flex; align-items: center; gap: 0.4rem; color: var(--faint); }
.volume input { width: 6rem; }

@media (max-width: 30rem) {
  .drone-switch { gap: 0.3rem; font-size: 0.8rem; }
  .volume { gap: 0.2rem; }
  .volume input { width: 4rem; min-width: 0; }
}
