.top { display: flex; flex-wrap: wrap; align-items: center; justify-content: space-between; gap: 0.7rem 1.4rem; }

.teaser {
  display: flex;
  align-items: center;
  justify-content: space-between;
  gap: 0.6rem;
  width: min(27rem, 100%);
  padding: 0.8rem 1rem;
  border-radius: calc(var(--radius) * 1.6);
  background: color-mix(in srgb, var(--proposed) 12%, var(--card));
  color: var(--proposed);
}

.teaser span { flex: 1; text-align: start; }
.teaser:hover { background: color-mix(in srgb, var(--proposed) 20%, var(--card)); }

.stage { display: grid; grid-template-rows: auto 1fr; grid-template-columns: minmax(0, 1fr) 27rem; align-items: start; gap: 1.1rem 1.4rem; overflow-wrap: anywhere; }

.panel {
  position: relative;
  grid-area: 1 / 2 / span 2;
  padding: 0.3rem 1.1rem 1.1rem;
  border: 1px solid var(--border);
  border-radius: calc(var(--radius) * 1.6);
  background: var(--card);
}

.tool { display: grid; grid-template-columns: minmax(0, 1fr); gap: 0.8rem; padding-top: 0.9rem; }
#panel-top { position: absolute; top: 0; height: min(100%, 60vh); }

.rules {
  display: grid;
  grid-template-columns: repeat(auto-fit, minmax(16rem, 1fr));
  gap: 1rem 2.5rem;
  margin: 0.8rem 0 0;
  padding-top: 1.3rem;
  border-top: 1px solid var(--border);
}

.rules > div { display: block; }
.rules dt { color: var(--foreground); font: 700 1.05rem var(--font-heading); }
.rules dd { margin: 0.2rem 0 0; color: var(--muted-foreground); font-size: 0.9rem; }

@media (max-width: 62rem) {
  .stage { grid-template-columns: minmax(0, 1fr); }
  .panel { grid-area: auto; }
}
