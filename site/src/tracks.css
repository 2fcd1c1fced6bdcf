/* A stain shows in two ways, so that it can be read on any floor and without telling colors apart:
   by how much of each print it fills, and by how strongly it tints the ground between them. */
.prints {
  --clean: #4a352414;
  --toes: var(--clean);
  --pad: var(--clean);
  --speck: transparent;
  --smear: 0;
  --stain: transparent;
  --tint: transparent;
  stroke: #3d2a1ad0;
  stroke-width: 1;
}

.mud { --stain: #47260f; --tint: #8a5527; }
.flour { --stain: #fff; --tint: #fff; }
.paint { --stain: #1238d6; --tint: #5d86ff; }

.fresh { --toes: var(--stain); --pad: var(--stain); --smear: 0.62; }
.fading { --pad: var(--stain); --smear: 0.33; }
.faint { --speck: var(--stain); --smear: 0.12; }

.band { fill: none; stroke-linejoin: round; }
.edge { stroke: #4a3524; opacity: 0.85; }
.smear { stroke: var(--tint); opacity: var(--smear); }

.faded { opacity: 0.35; }
.yarn { fill: none; stroke-linecap: round; stroke-linejoin: round; }
.swatch { flex: none; width: 3.6rem; height: auto; border-radius: 0.4rem; }
