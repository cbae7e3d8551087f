.truck-name { display: inline-flex; align-items: center; gap: 0.45rem; font-weight: 600 }
.front, select { min-height: 1.9rem; padding-block: 0.1rem }
.front { width: 5.5rem; text-align: right; font-variant-numeric: tabular-nums }
/* A halt's figures line up with those in the fields. */
.fixed { display: inline-block; box-sizing: border-box; min-height: 0; padding-inline: 0.75rem; white-space: nowrap }
.pin { min-width: 5.5rem }
.pin[aria-pressed="true"] { background: var(--primary); color: var(--primary-foreground) }
footer { --gap: 0.4rem; padding: 0.6rem 0.85rem }
footer:empty { display: none }
