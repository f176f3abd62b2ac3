.land { fill: var(--land); }
.street { fill: none; stroke: light-dark(#f9f5ea, #282620); stroke-width: 3; }
.park { fill: light-dark(#e0e8cd, #212b20); }
.bank { fill: none; stroke: light-dark(#f9f5ea, #282620); stroke-width: 46; }
.river { fill: none; stroke: light-dark(#cfe2e6, #1d2d34); stroke-width: 34; }
