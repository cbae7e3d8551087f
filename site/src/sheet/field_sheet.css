.sheet-tools, .sheet { width: 100%; max-width: 66rem; margin-inline: auto }
.sheet-tools { justify-content: end }

.sheet {
  display: grid;
  grid-template-columns: minmax(0, 1fr);
  gap: 1rem;
  padding: clamp(1rem, 3vw, 2.25rem);
  border: 1px solid var(--border);
  border-radius: var(--radius);
  background: var(--card);
  color: var(--foreground);
}
.sheet > header { display: flex; align-items: center; justify-content: space-between; gap: 1rem }
.sheet :is(h2, h3, h4) { margin: 0 }
.sheet :global(:is(th, td)) { height: auto; padding-block: 0.3rem; white-space: normal }

.case { padding-top: 1rem; border-top: 2px solid var(--foreground) }
.case > :is(.listing, .notes) { margin-top: 1rem }
.case h3 { margin-bottom: 0.5rem }
.listing { break-inside: avoid }
.notes { margin: 0; padding-left: 1.2rem }
.notes li { margin: 0.1rem 0 }

.sheet > footer { display: grid; grid-template-columns: 2fr 1fr; gap: 2rem; margin-top: 2.5rem }
.sheet > footer span { padding-top: 0.2rem; border-top: 1px solid var(--foreground); font-size: 0.85rem }

/* On a phone, what to do at a place goes below it, so that a halt isn't out of sight. */
@media screen and (width <= 800px) {
  .moves :global(:is(table, thead, tbody)) { display: block }
  .moves :global(tr) { display: grid; grid-template-columns: repeat(6, minmax(0, 1fr)); gap: 0 0.25rem; padding: 0.3rem 0.6rem; border-bottom: 1px solid var(--border) }
  .moves :global(tr > :is(th, td):nth-child(n)) { padding: 0; border: 0; box-shadow: none; overflow-wrap: anywhere }
  .moves :global(tr > :is(:nth-child(7), :nth-child(8))) { grid-column: span 3 }
  .moves :global(tr > :nth-child(9)) { grid-column: span 6 }
}

@media print {
  .sheet-tools { display: none }
  .sheet { display: block; max-width: none; padding: 0; border: 0; font-size: 9.5pt; print-color-adjust: exact }
  .sheet > * + * { margin-top: 0.8rem }
  .moves { break-inside: auto }
  .sheet :global(tr) { break-inside: avoid }
  .case { break-before: page; padding-top: 0; border: 0 }
}
