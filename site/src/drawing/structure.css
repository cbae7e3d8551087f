.water { fill: light-dark(#b9dcf0, #1b3d54) }
.bank { fill: light-dark(#d9dfcd, #2c3529) }
.approach { fill: light-dark(#e9edf0, #20272d) }
.road { fill: light-dark(#d5dce2, #333d46) }
.lane-line { stroke: light-dark(#fff, #66727d); stroke-width: 1.5; stroke-dasharray: 12 9 }
.girder { fill: light-dark(#3d5568, #8299ad) }
.pier { fill: light-dark(#a7b3bd, #56636e) }
.bearing { fill: var(--foreground) }

.lane-name, .span-length { fill: var(--muted-foreground); font-size: 11px }
.span-length { text-anchor: middle }

.flag { pointer-events: none }
.flag line { stroke: var(--foreground); stroke-dasharray: 2 3; opacity: 0.55 }
.flag circle { fill: var(--foreground) }
.flag text { font-size: 12px; dominant-baseline: central }
.initial { fill: var(--background); font-weight: 700; text-anchor: middle }
.name { fill: var(--foreground) }
