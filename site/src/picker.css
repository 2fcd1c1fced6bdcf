nav { display: flex; flex-wrap: wrap; align-items: center; gap: 0.3rem 0.9rem; }
.segmented button { text-transform: capitalize; }
.stepper, .total, .prize, .prize span { display: inline-flex; align-items: center; gap: 0.2rem; }
.case-number, .total { font-weight: 600; font-variant-numeric: tabular-nums; white-space: nowrap; }

.prize { font-size: 1.15rem; }
.total :global(svg), .prize :global(svg) { color: light-dark(#8a5a1c, #e8c88f); }
.total :global(svg), .earned :global(svg) { fill: light-dark(#f7cf6e, #8a5a1c); }
.lost { opacity: 0.2; }

/* The five levels take no more room than they must, so that the header doesn't need another row. */
@media (max-width: 1000px) {
  .segmented button { padding-inline: 0.35rem; font-size: 0.85rem; }
}

@media (max-width: 700px), (orientation: landscape) and (max-height: 500px) {
  nav { justify-content: space-between; gap: 0; font-size: 0.85rem; }
  .segmented { flex: auto; max-width: 20rem; }
  .segmented button { flex: auto; min-width: 0; padding-inline: 0.1rem; font-size: 0.75rem; }
  .stepper { gap: 0; }
  .stepper button { width: 1.8rem; min-width: 0; }
}

/* The corner is free only when the picker is below both lines of the title. */
@media (orientation: portrait) and (max-width: 500px) {
  .total { position: absolute; top: 0.8rem; right: 0.8rem; font-size: 1rem; }
}

@media (orientation: landscape) and (max-height: 500px) {
  .segmented, .stepper { margin-inline: auto; }
}
