.headline h1 { margin: 0; font-size: clamp(1.5rem, 2.5vw, 2.1rem); line-height: 1.15; }
.headline em { color: var(--outcome); }
.headline p { margin: 0.3rem 0 0; color: var(--muted-foreground); }

.stage { display: grid; grid-template-columns: minmax(0, 1fr) 27rem; align-items: start; gap: 1.1rem 1.4rem; }

.panel {
  position: relative;
  grid-area: 1 / 2 / span 2;
  display: grid;
  gap: 0.9rem;
  padding: 1.1rem;
  border: 1px solid var(--border);
  border-radius: calc(var(--radius) * 1.6);
  background: var(--card);
}

#panel-top { position: absolute; top: 0; height: min(100%, 60vh); }

@media (max-width: 62rem) {
  .stage { grid-template-columns: minmax(0, 1fr); }
  .panel { grid-area: auto; }
}
