// The dog. Its coat's colors come from the CSS variables --coat, --ears and --muzzle.

// Once it has been found out, it opens an eye and its halo slips.
pub view SleepingDog(is_found_out: Bool) {
  <g class="sleeper">
    <g class="breathing">
      <ellipse cx="5" cy="-4" rx="31" ry="26" fill="var(--coat)"/>
      <path d="M12-28q18 2 22 18q-16 4-22-18" fill="var(--ears)"/>
      <path class="tail" d="M33 4q0 20-20 22" stroke="var(--ears)"/>
    </g>
    <g transform="translate(-9 6) rotate(-10)">
      <path
        d="M-12 20h.1M13 20h.1"
        stroke="var(--muzzle)"
        stroke-width="11"
        stroke-linecap="round"
      />
      <ellipse rx="19" ry="17" fill="var(--coat)" stroke="#3a2a2030" stroke-width="1.5"/>
      <path d="M-11-15q-15-2-15 22q10 5 13-10zM11-15q15-2 15 22q-10 5-13-10z" fill="var(--ears)"/>
      <ellipse cy="9" rx="10" ry="8" fill="var(--muzzle)"/>
      <ellipse cy="6" rx="4" ry="3" fill="#2c1f18"/>
      <path class="face" d="M-11-3q3.5 4 7 0M-4 12q4 3 8 0"/>
      if is_found_out {
        <circle cx="7.5" cy="-3" r="4.5" fill="#fff"/>
        <circle cx="6" cy="-2" r="2.4" fill="#2c1f18"/>
      } else {
        <path class="face" d="M4-3q3.5 4 7 0"/>
      }
      <ellipse class="halo" class.slipped={is_found_out} cy="-25" rx="14" ry="4.5"/>
    </g>
    if not is_found_out {
      <path class="snore" d="M26-44h8l-8 9h8M39-58h10l-10 12h10"/>
    }
  </g>
}

// Seen from above, facing right.
pub view RunningDog(is_running: Bool) {
  <g class="awake" class.running={is_running}>
    <ellipse cx="-2" cy="3" rx="36" ry="18" fill="#2c1a0a30"/>
    <path class="legs left" d="M10-10l5-8M-16 10l5 8"/>
    <path class="legs right" d="M10 10l5 8M-16-10l5-8"/>
    <g transform="translate(-26 0)">
      <path class="tail wagging" d="M0 0q-10-4-19 1" stroke="var(--ears)"/>
    </g>
    <ellipse class="outlined" cx="-4" rx="26" ry="14" fill="var(--coat)"/>
    <ellipse cx="-11" cy="-3" rx="10" ry="7.5" fill="var(--ears)"/>
    <path d="M12-10q-4 10 0 20" fill="none" stroke="#d92d20" stroke-width="4"/>
    <ellipse class="outlined" cx="35" rx="10" ry="7" fill="var(--muzzle)"/>
    <circle class="outlined" cx="24" r="12.5" fill="var(--coat)"/>
    <path d="M26-10q-4-12-17-8q2 10 17 8M26 10q-4 12-17 8q2-10 17-8" fill="var(--ears)"/>
    <path d="M30-5h.1M30 5h.1" stroke="#2c1f18" stroke-width="4" stroke-linecap="round"/>
    <circle cx="44" r="3.5" fill="#2c1f18"/>
  </g>
}
