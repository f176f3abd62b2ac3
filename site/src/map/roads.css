.road { color: var(--outcome, light-dark(#a0957f, #6f695c)); }
.line { fill: none; stroke: currentColor; stroke-linecap: round; transition: stroke 0.3s; }
.head { fill: currentColor; stroke: currentColor; stroke-width: 2; stroke-linejoin: round; }

.circle path { fill: var(--runaround); opacity: 0.11; }
.circle text { fill: var(--runaround); font: italic var(--map-text) var(--font-heading); text-anchor: middle; }
.caught { font-size: 2em; font-weight: 700; }
