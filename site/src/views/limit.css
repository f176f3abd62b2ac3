.limit, figure { display: flex; flex-wrap: wrap; align-items: center; gap: 0.4rem 1.4rem; }

.limit {
  padding: 0.4rem 1.1rem;
  border: 1px solid var(--border);
  border-radius: calc(var(--radius) * 1.6);
  background: var(--card);
}

label { width: 11rem; }
figure { flex: 1 1 28rem; min-width: 0; margin: 0; }
figcaption { margin: 0; color: var(--foreground); font-size: 0.92rem; font-weight: 500; }
figcaption small { display: block; color: var(--muted-foreground); font-weight: 400; }

ol { display: flex; flex-wrap: wrap; gap: 0.4rem 0; margin: 0; padding: 0; list-style: none; }

/* From the bottom up: the limit, its bar and its figure. */
li {
  position: relative;
  display: flex;
  flex-direction: column-reverse;
  align-items: center;
  min-width: 2.1rem;
  height: 4rem;
  margin: 0;
  color: var(--muted-foreground);
  font-size: 0.8rem;
  font-variant-numeric: tabular-nums;
  line-height: 1.1rem;
}

.never { min-width: 3.2rem; }
.choice { align-self: stretch; border-top: 1px solid var(--border); text-align: center; }
.column { flex: none; width: 1.4rem; border-radius: 2px 2px 0 0; background: color-mix(in srgb, var(--placed) 40%, var(--card)); }
b { color: var(--foreground); font-weight: 500; }

[aria-current="true"] .column { background: var(--placed); }
[aria-current="true"] :is(b, .choice) { color: var(--placed); font-weight: 700; }
