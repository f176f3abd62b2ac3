p, h2 { margin: 0; }
.lead { outline: none; }
.notice { display: grid; justify-items: start; gap: 0.6rem; }
.notice h2 { font: 700 1.35rem / 1.2 var(--font-heading); }
.notice .row { --gap: 0.3rem; }

ul { margin: 0; padding: 0; list-style: none; }
li { margin: 0; }
.alternatives { margin-inline: -0.5rem; }

.alternatives button {
  display: flex;
  justify-content: space-between;
  gap: 0.6rem;
  width: 100%;
  font-size: 0.92rem;
  text-align: start;
}

.alternatives button { padding: 0.3rem 0.5rem; border-radius: var(--radius); }
.alternatives button:hover { background: var(--muted); }
.alternatives button[aria-pressed="true"] { background: color-mix(in srgb, var(--proposed) 12%, var(--card)); }

.pair { display: grid; grid-template-columns: minmax(0, 4fr) minmax(0, 5fr); gap: 0.5rem; }
.pair select { width: 100%; min-width: 0; }
