polygon { fill: var(--paint); stroke: var(--foreground) }

/* The outline keeps a label readable over a truck. */
text { fill: var(--foreground); stroke: var(--background); stroke-width: 3; paint-order: stroke; font-size: 10px; font-weight: 600; text-anchor: middle }
