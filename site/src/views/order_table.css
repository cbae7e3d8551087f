.truck-name { display: inline-flex; align-items: center; gap: 0.45rem; font-weight: 600 }
.front, select { min-height: 1.9rem; padding-block: 0.1rem }
.front { width: 5.5rem; text-align: right; font-variant-numeric: tabular-nums }
/* A halt's figures line up with those in the fields. */
.fixed { display: inline-block; box-sizing: border-box; min-height: 0; padding-inline: 0.75rem; white-space: nowrap }
.halt { display: inline-block; padding: 0.05rem 0.6rem; border: 1px dashed var(--foreground); border-radius: var(--radius); font-weight: 600 }
.order :global(td:is(:nth-child(2), :nth-child(7))) { white-space: normal; overflow-wrap: anywhere }
.pin { min-width: 5.5rem }
.pin[aria-pressed="true"] { background: var(--primary); color: var(--primary-foreground) }
footer { --gap: 0.4rem; padding: 0.6rem 0.85rem }
footer:empty { display: none }

/* Where it's too narrow for all its columns, each row takes two lines. */
@container (width < 48rem) {
  .order :global(:is(table, thead, tbody)) { display: block }
  .order :global(tr) {
    display: grid;
    grid-template: "stage name name rise pin" auto "end end lane front last" auto / 2.6rem minmax(0, 1.15fr) minmax(0, 1fr) minmax(0, 1.65fr) 5rem;
    align-items: center;
    gap: 0.2rem 0.25rem;
    padding: 0.35rem 0.5rem;
    border-bottom: 1px solid var(--border);
  }
  .order :global(tr > :is(th, td):nth-child(n)) { height: auto; padding: 0; border: 0; box-shadow: none; white-space: normal; overflow-wrap: anywhere }
  .order :global(tr > :nth-child(1)) { grid-area: stage }
  .order :global(tr > :nth-child(2)) { grid-area: name }
  .order :global(tr > :nth-child(3)) { grid-area: end }
  .order :global(tr > :nth-child(4)) { grid-area: lane }
  .order :global(tr > :nth-child(5)) { grid-area: front }
  .order :global(tr > :nth-child(6)) { grid-area: last; text-align: center }
  .order :global(tr > :nth-child(7)) { grid-area: rise }
  .order :global(tr > :nth-child(8)) { grid-area: pin }
  .front, select { max-width: 100% }
  .front { padding-inline: 0.35rem }
  .pin { min-width: 100%; padding-inline: 0.3rem }
}
