.walker { fill: var(--outcome); cursor: pointer; }
.ring { fill: var(--card); stroke: var(--outcome); stroke-width: 3; }
.unaffected { opacity: 0.35; }
.stake circle { fill: var(--outcome); stroke: var(--card); stroke-width: 1.5; }
.stake path { stroke: var(--card); stroke-width: 2.2; stroke-linecap: round; }

.token { pointer-events: none; }
.token path { fill: var(--outcome); stroke: var(--card); stroke-width: 2.5; }
.token text { fill: var(--card); font-size: 17px; font-weight: 700; text-anchor: middle; }
