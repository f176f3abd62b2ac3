ol { margin: 0; padding: 0; list-style: none; }
li { margin: 0; }

/* The figures stay in line whether or not an entry has a button. */
.log { display: grid; grid-template-columns: minmax(0, 1fr) auto auto; gap: 0.4rem 0.6rem; padding-block: 0.2rem; outline: none; font-size: 0.92rem; }
.log li { display: grid; grid-column: 1 / -1; grid-template-columns: subgrid; align-items: baseline; }
.log small { display: block; color: var(--muted-foreground); }
.obstacle { grid-column: 1 / -1; font-style: italic; }
