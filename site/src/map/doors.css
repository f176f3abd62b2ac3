.disc { fill: var(--card); stroke: light-dark(#a0957f, #6f695c); stroke-width: 2; }
.visited .disc { stroke: var(--foreground); stroke-width: 3; }
.door { cursor: pointer; outline: none; }
.door:hover .disc, .door:focus-visible .disc { stroke: var(--proposed); stroke-width: 4; }
.emblem { width: 26px; height: 26px; font-size: 26px; color: var(--foreground); }

text { text-anchor: middle; }

.label {
  fill: var(--foreground);
  stroke: var(--land);
  stroke-width: 5;
  stroke-linejoin: round;
  paint-order: stroke;
  font-size: var(--map-text);
  font-weight: 600;
}

.order circle { fill: var(--foreground); }
.order text { fill: var(--card); font-size: 14px; font-weight: 700; }
