.crowd { display: grid; gap: 0.7rem; }
.group { display: grid; grid-template-columns: 10rem minmax(0, 1fr); align-items: baseline; gap: 0.3rem; }
h2 { display: flex; align-items: center; gap: 0.45rem; margin: 0; font: 600 0.92rem var(--font-sans); }
h2 b { color: var(--outcome); }
.names { display: flex; flex-wrap: wrap; gap: 0.3rem; }

.name {
  width: auto;
  max-width: 100%;
  min-height: 0;
  padding: 0.15rem 0.6rem;
  border-radius: 1rem;
  background: color-mix(in srgb, var(--outcome) 12%, var(--card));
  font-size: 0.85rem;
}

.name:hover { background: color-mix(in srgb, var(--outcome) 26%, var(--card)); }
.name[aria-pressed="true"] { background: var(--outcome); color: var(--card); }

@media (max-width: 40rem) {
  .group { grid-template-columns: minmax(0, 1fr); }
  .name { padding-block: 0.35rem; }
}
