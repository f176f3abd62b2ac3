@import "stet/look";

@palette { color: #0f6b5c; gray: warm }

:root {
  --font-heading: "Iowan Old Style", "Palatino Linotype", Palatino, Georgia, "Liberation Serif", serif;
  --paper: light-dark(#faf7f0, #171614);
  --placed: light-dark(#0d7560, #55cfb0);
  --runaround: light-dark(#bf3d19, #ff9270);
  --proposed: light-dark(#2b50c4, #93b0ff);
  --dead-end: light-dark(#595f7d, #a9b0d6);
}

body { background: var(--paper); }

/* Whatever shows an outcome is drawn in `--outcome`. */
[data-outcome="placed"] { --outcome: var(--placed); }
[data-outcome="runaround"] { --outcome: var(--runaround); }
[data-outcome="dead_end"] { --outcome: var(--dead-end); }
