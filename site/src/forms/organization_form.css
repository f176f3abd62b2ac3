.forecast {
  margin: 0;
  padding: 0.55rem 0.8rem;
  border-radius: var(--radius);
  background: color-mix(in srgb, var(--proposed) 12%, var(--card));
  color: var(--proposed);
}
