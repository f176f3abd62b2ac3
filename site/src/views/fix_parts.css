.part { display: grid; gap: 0.35rem; padding-top: 0.8rem; border-top: 1px solid var(--border); }
.part h3 { margin: 0; color: var(--muted-foreground); font: 600 0.85rem var(--font-sans); }

.score { flex: none; font-variant-numeric: tabular-nums; }
.score b { display: inline-block; min-width: 2rem; color: var(--outcome); text-align: end; }
.score .zero { color: var(--muted-foreground); font-weight: 400; }
