.body { fill: var(--paint) }
.cab { fill: color-mix(in oklab, var(--paint), black 22%) }
.glass { fill: #dff1fb }
.chassis { fill: #2b333b }
.wheel { fill: #aab4bd; stroke: #1b2127; stroke-width: 3; paint-order: fill }
text { fill: #10161c; font-size: 11px; font-weight: 700; text-anchor: middle; dominant-baseline: central }
.pin line { stroke: var(--foreground); stroke-width: 1.5 }
.pin circle { fill: #e0362c; stroke: #fff; stroke-width: 1.25 }
