.voter { color: var(--tint); font: 700 1rem var(--font-heading); }
.reason { color: var(--faint); font-size: 0.8rem; }
.points { display: inline-block; min-width: 2.8rem; font-weight: 600; }
.against { color: var(--alarm); }

@media (max-width: 40rem) {
  .reason { display: block; font-size: 0.7rem; white-space: nowrap; }
  .ledger :global(table) { width: 100%; min-width: 0 !important; table-layout: auto; }
  .ledger :global(:is(th, td)) { padding-inline: 0.3rem; white-space: normal; }
  .ledger :global(th *) { white-space: normal; }
}
