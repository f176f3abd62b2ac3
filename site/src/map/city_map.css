.map {
  --land: light-dark(#f1ead8, #201e1a);
  overflow: hidden;
  margin: 0;
  border: 1px solid var(--border);
  border-radius: calc(var(--radius) * 1.6);
  background: var(--card);
}

svg { display: block; width: 100%; user-select: none; }

figcaption {
  display: flex;
  align-items: center;
  gap: 0.8rem;
  padding: 0.5rem 0.7rem;
  color: var(--muted-foreground);
  font-size: 0.82rem;
}

figcaption button { flex: none; min-width: 8.6rem; }

/* A small map has a strip for the zoom buttons, so that they cover nothing. */
.compact svg { padding-bottom: 2rem; background: var(--land); }
