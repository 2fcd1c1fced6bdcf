.hint { display: grid; gap: 0.5rem; padding: 0.6rem 0.75rem; border-radius: 0.6rem; background: light-dark(#fdf0c0, #4b3d17); }
