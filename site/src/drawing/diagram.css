.diagram { display: block; width: 100%; user-select: none }

.rule { stroke: var(--border) }
.beam { stroke: var(--foreground); stroke-width: 1.5 }
.section { stroke: var(--foreground); stroke-dasharray: 2 3; opacity: 0.4 }

.beyond { fill: var(--destructive); opacity: 0.07 }
.limit { stroke: var(--destructive); stroke-width: 1.25 }
.own-limit { stroke: var(--destructive); stroke-width: 3; stroke-linecap: round }

.swing { fill: var(--muted-foreground); opacity: 0.16 }
.bending { fill: var(--chart-1); fill-opacity: 0.28; stroke: var(--chart-1); stroke-width: 2.25; stroke-linejoin: round }
.earlier { fill: none; stroke: var(--chart-1); stroke-dasharray: 4 3 }
.goal { fill: none; stroke: var(--success-mark); stroke-width: 2.5 }
.reading { fill: var(--foreground) }

text { fill: var(--muted-foreground); font-size: 11px; font-variant-numeric: tabular-nums }
.tick { text-anchor: end; dominant-baseline: central }
.senses .sagging { text-anchor: end }
.figure {
  fill: var(--foreground);
  stroke: var(--card);
  stroke-width: 3;
  stroke-linejoin: round;
  paint-order: stroke;
  font-size: 12.5px;
  font-weight: 700;
  dominant-baseline: central;
}
.figure.before { text-anchor: end }

.legend {
  display: flex;
  flex-wrap: wrap;
  justify-content: center;
  gap: 0.2rem 1.25rem;
  margin: 0;
  padding: 0.4rem 0.75rem;
  color: var(--muted-foreground);
  font-size: 0.85rem;
  list-style: none;
}
.legend li { display: flex; align-items: center; gap: 0.35rem; margin: 0 }
.legend svg { width: 18px; height: 12px }
