.drone-switch { font-size: 0.9rem; }
.volume { display: flex; align-items: center; gap: 0.4rem; color: var(--faint); }
.volume input { width: 6rem; }

/* A phone has buttons of its own for the volume. */
@media (max-width: 30rem) {
  .volume { display: none; }
}
