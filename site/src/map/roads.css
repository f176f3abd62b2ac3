.road { color: var(--outcome, light-dark(#a0957f, #6f695c)); }
.line { fill: none; stroke: currentColor; stroke-linecap: round; transition: stroke 0.3s; }
.head { fill: currentColor; stroke: currentColor; stroke-width: 2; stroke-linejoin: round; }

.replaced { opacity: 0.4; }
.replaced .line { stroke-dasharray: 1 10; }
.proposed { color: var(--proposed); }
.proposed .line { stroke-dasharray: 10 10; }

@media (prefers-reduced-motion: no-preference) {
  .proposed .line { animation: flow 0.9s linear infinite; }
}

@keyframes flow { to { stroke-dashoffset: -20; } }

.shade { fill: var(--runaround); fill-rule: evenodd; opacity: 0.11; }

.circle text {
  fill: var(--runaround);
  stroke: color-mix(in srgb, var(--runaround) 11%, var(--land));
  stroke-width: 5;
  stroke-linejoin: round;
  paint-order: stroke;
  font: italic var(--map-text) var(--font-heading);
  text-anchor: middle;
}

.caught { font-size: 2em; font-weight: 700; }
