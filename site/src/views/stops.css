.stops { margin: 0; padding: 0; list-style: none; }

.stops > li { position: relative; margin: 0; padding: 0 0 0.8rem 2.3rem; transition: opacity 0.25s; }

.ahead { opacity: 0.25; }

/* The line that joins each stop to the next. */
.stop::before {
  content: "";
  position: absolute;
  inset: 1.5rem auto 0 calc(0.75rem - 1px);
  border-left: 2px solid var(--border);
}

.bullet {
  position: absolute;
  left: 0;
  display: grid;
  place-items: center;
  width: 1.5rem;
  height: 1.5rem;
  border-radius: 50%;
  background: var(--foreground);
  color: var(--card);
  font-size: 0.8rem;
  font-weight: 700;
}

h3 { margin: 0; font: 600 0.98rem / 1.5rem var(--font-sans); }
ul { margin: 0; padding: 0; list-style: none; }
ul li { display: flex; gap: 0.35rem; margin: 0; font-size: 0.85rem; line-height: 1.4; }
ul li > :global(svg) { flex: none; width: 1em; height: 1.4em; }
.refusal > :global(svg) { color: var(--runaround); }
.met > :global(svg) { color: var(--placed); }

.stops > .ending {
  margin-inline: -0.6rem;
  padding: 0.6rem 0.6rem 0.7rem 2.9rem;
  border-radius: var(--radius);
  background: color-mix(in srgb, var(--outcome) 10%, var(--card));
}

.ending .bullet { left: 0.6rem; background: var(--outcome); }
.ending h3 { color: var(--outcome); }
.ending p { margin: 0; font-size: 0.85rem; }
