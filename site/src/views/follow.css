.picker { display: flex; gap: 0.4rem; }
.picker :global(input) { flex: 1; min-width: 0; }
.option { display: flex; flex: 1; align-items: center; gap: 0.5rem; }
.option small { margin-inline-start: auto; color: var(--muted-foreground); }

.profile {
  display: grid;
  grid-template-columns: auto minmax(0, 1fr) auto auto;
  align-items: center;
  gap: 0.6rem 0.3rem;
  padding-bottom: 0.9rem;
  border-bottom: 1px solid var(--border);
}

.portrait { width: 2.9rem; height: 2.9rem; font-size: 1.2rem; }
hgroup { margin-left: 0.5rem; }
h2 { margin: 0; font-size: 1.35rem; }
hgroup p { margin: 0; color: var(--muted-foreground); }

dl {
  grid-column: 1 / -1;
  display: grid;
  grid-template-columns: 1fr 1fr;
  gap: 0.25rem 0.8rem;
  margin: 0;
}

.fact { display: flex; gap: 0.45rem; font-size: 0.85rem; }
.fact dt { display: flex; align-items: center; height: 1.5em; color: var(--muted-foreground); }
.fact dd { margin: 0; }
.fact dd::first-letter { text-transform: uppercase; }
.fact:last-child { grid-column: 1 / -1; }
