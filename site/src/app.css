.app { max-width: 88rem; margin-inline: auto; padding: 0 clamp(0.8rem, 2.5vw, 2rem) 3rem; }

.bar {
  display: flex;
  flex-wrap: wrap;
  align-items: center;
  gap: 0.2rem 2rem;
  min-height: 3.4rem;
  border-bottom: 1px solid var(--border);
}

.title { display: flex; align-items: center; gap: 0.5rem; font: 700 1.1rem var(--font-heading); }
.title :global(svg) { color: var(--runaround); }
.screen { display: grid; grid-template-columns: minmax(0, 1fr); gap: 1.1rem; padding-top: 1.2rem; }
.screens { align-self: stretch; border: 0; box-shadow: none; }

@media (max-width: 46rem) {
  .bar { column-gap: 0.5rem; padding-top: 0.5rem; }
  .screens { order: 1; width: 100%; }
}
