p, h2, h3 { margin: 0; }
.lead { outline: none; }
.notice { display: grid; justify-items: start; gap: 0.6rem; }
.notice h2 { font: 700 1.35rem / 1.2 var(--font-heading); }
.notice .row { --gap: 0.3rem; }

.part { display: grid; gap: 0.35rem; padding-top: 0.8rem; border-top: 1px solid var(--border); }
.part h3 { color: var(--muted-foreground); font: 600 0.85rem var(--font-sans); }

ul, ol { margin: 0; padding: 0; list-style: none; }
li { margin: 0; }
.alternatives { margin-inline: -0.5rem; }

.alternatives button {
  display: flex;
  justify-content: space-between;
  gap: 0.6rem;
  width: 100%;
  font-size: 0.92rem;
  text-align: start;
}

.alternatives button { padding: 0.3rem 0.5rem; border-radius: var(--radius); }
.alternatives button:hover { background: var(--muted); }
.alternatives button[aria-pressed="true"] { background: color-mix(in srgb, var(--proposed) 12%, var(--card)); }

/* The figures stay in line whether or not an entry has a button. */
.log { display: grid; grid-template-columns: minmax(0, 1fr) auto auto; gap: 0.4rem 0.6rem; padding-block: 0.2rem; outline: none; font-size: 0.92rem; }
.log li { display: grid; grid-column: 1 / -1; grid-template-columns: subgrid; align-items: baseline; }
.log small { display: block; color: var(--muted-foreground); }
.obstacle { grid-column: 1 / -1; font-style: italic; }

.score { flex: none; font-variant-numeric: tabular-nums; }
.score b { display: inline-block; min-width: 2rem; color: var(--outcome); text-align: end; }
.score .zero { color: var(--muted-foreground); font-weight: 400; }

.pair { display: grid; grid-template-columns: minmax(0, 4fr) minmax(0, 5fr); gap: 0.5rem; }
.pair select { width: 100%; min-width: 0; }
