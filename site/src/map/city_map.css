.map {
  --land: light-dark(#f1ead8, #201e1a);
  --map-text: 15px;
  container-type: inline-size;
  overflow: hidden;
  margin: 0;
  border: 1px solid var(--border);
  border-radius: calc(var(--radius) * 1.6);
  background: var(--card);
}

svg { display: block; width: 100%; user-select: none; }
figcaption { padding: 0.5rem 0.9rem; color: var(--muted-foreground); font-size: 0.82rem; }

/* A small map has larger lettering, so that it can still be read. */
@container (max-width: 36rem) {
  svg { --map-text: 23px; }
}
