@import "stet/look";

@palette { color: #0f6b5c; gray: warm }

:root {
  --font-heading: "Iowan Old Style", "Palatino Linotype", Palatino, Georgia, "Liberation Serif", serif;
  --background: light-dark(#faf7f0, #171614);
  --placed: light-dark(#0d7560, #55cfb0);
  --runaround: light-dark(#bf3d19, #ff9270);
  --proposed: light-dark(#2b50c4, #93b0ff);
  --dead-end: light-dark(#595f7d, #a9b0d6);
  --gave-up: light-dark(#8f3a9e, #e2a0f0);
}

/* Whatever shows an outcome is drawn in `--outcome`. */
[data-outcome="placed"] { --outcome: var(--placed); }
[data-outcome="runaround"] { --outcome: var(--runaround); }
[data-outcome="dead_end"] { --outcome: var(--dead-end); }
[data-outcome="gave_up"] { --outcome: var(--gave-up); }

.headline h1 { margin: 0; font-size: clamp(1.5rem, 2.5vw, 2.1rem); line-height: 1.15; }
.headline em { display: inline-block; color: var(--outcome); }
.headline p { margin: 0.3rem 0 0; color: var(--muted-foreground); }

/* The two tables. */
.row-name { display: inline-flex; align-items: center; gap: 0.5rem; font-weight: 600; vertical-align: top; }
.row-name svg { margin-inline-start: 0; } /* The look pulls it into padding that a link lacks. */
.row-name[data-outcome] { color: var(--outcome); font-weight: 400; }
.sentence { display: inline-block; }
.sentence::first-letter { text-transform: uppercase; }

/* Short fields that share a line of a form. */
.fields { display: flex; align-items: end; gap: 0.7rem; }
.fields > * { flex: 1; min-width: 0; }
.fields input { width: 100%; }

/* A question may list many names, or long ones. Its title and buttons stay in view. */
.confirm { overflow-wrap: anywhere; }
.confirm p { max-height: 50dvh; overflow-y: auto; white-space: pre-line; }

/* A notice may have a long name too. */
.toast { overflow-wrap: anywhere; }
