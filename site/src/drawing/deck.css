.deck { display: block; width: 100%; user-select: none }

.block { --tone: var(--warning); --mark: var(--warning-mark) }
.block.closed { --tone: var(--destructive); --mark: var(--destructive) }
.block rect { fill: color-mix(in oklab, var(--mark) 22%, var(--background)); stroke: var(--mark); stroke-width: 1.5; stroke-dasharray: 5 3 }
.block text { fill: var(--tone); font-size: 11px; font-weight: 600; text-anchor: middle; dominant-baseline: central }
