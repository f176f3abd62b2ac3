.limit {
  padding: 0.6rem 1.1rem;
  border: 1px solid var(--border);
  border-radius: calc(var(--radius) * 1.6);
  background: var(--card);
}

label { width: 11rem; }
