.gross { white-space: nowrap; font-variant-numeric: tabular-nums }

.axles { display: flex; flex-wrap: wrap; gap: 0.7rem 0.3rem }
.axle { display: grid; grid-template-rows: 1fr 1fr; align-items: center; gap: 0.25rem; width: 4.3rem }
.axle :global(input) { width: 100%; min-width: 0; padding-inline: 0.4rem; text-align: center; font-variant-numeric: tabular-nums }
.axle.units { width: auto; padding-left: 0.15rem }
.front { text-align: center }
