nav { display: flex; flex-wrap: wrap; align-items: center; gap: 0.3rem 0.9rem; }
.segmented button { text-transform: capitalize; }
.stepper, .total, .prize, .prize span { display: inline-flex; align-items: center; gap: 0.2rem; }
.case-number, .total { font-weight: 600; font-variant-numeric: tabular-nums; white-space: nowrap; }

.prize { font-size: 1.15rem; }
.total :global(svg), .prize :global(svg) { color: light-dark(#8a5a1c, #e8c88f); }
.total :global(svg), .earned :global(svg) { fill: light-dark(#f7cf6e, #8a5a1c); }
.lost { opacity: 0.2; }
