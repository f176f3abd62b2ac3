.proposal { display: grid; gap: 0.7rem; }
p, h2, h3 { margin: 0; }
h2 { font: 700 1.35rem / 1.2 var(--font-heading); }
.standing { color: var(--proposed); font-size: 0.85rem; font-weight: 600; }
.current { color: var(--muted-foreground); }

.affected { display: grid; gap: 0.3rem; padding-left: 0.8rem; border-left: 3px solid var(--outcome); }
.affected.nobody { --outcome: var(--muted-foreground); gap: 0; }
h3 { font: 500 0.95rem / 1.1 var(--font-sans); }
h3 b { color: var(--outcome); font: 700 1.7rem / 1 var(--font-heading); }
.names { display: flex; flex-wrap: wrap; gap: 0.3rem; }

footer { display: flex; flex-wrap: wrap; align-items: center; justify-content: space-between; gap: 0.5rem; }
