.sheet-tools, .sheet { width: 100%; max-width: 66rem; margin-inline: auto }
.sheet-tools { justify-content: end }

.sheet {
  display: grid;
  grid-template-columns: minmax(0, 1fr);
  gap: 1rem;
  padding: clamp(1rem, 3vw, 2.25rem);
  border: 1px solid var(--border);
  border-radius: var(--radius);
  background: var(--card);
  color: var(--foreground);
}
.sheet > header { display: flex; align-items: center; justify-content: space-between; gap: 1rem }
.sheet :is(h2, h3, h4) { margin: 0 }
.sheet :global(:is(th, td)) { height: auto; padding-block: 0.3rem; white-space: normal }

.case { padding-top: 1rem; border-top: 2px solid var(--foreground) }
.case > :is(.listing, .notes) { margin-top: 1rem }
.case h3 { margin-bottom: 0.5rem }
.listing { break-inside: avoid }
.notes { margin: 0; padding-left: 1.2rem }
.notes li { margin: 0.1rem 0 }

.sheet > footer { display: grid; grid-template-columns: 2fr 1fr; gap: 2rem; margin-top: 2.5rem }
.sheet > footer span { padding-top: 0.2rem; border-top: 1px solid var(--foreground); font-size: 0.85rem }

@media print {
  .sheet-tools { display: none }
  .sheet { display: block; max-width: none; padding: 0; border: 0; font-size: 9.5pt; print-color-adjust: exact }
  .sheet > * + * { margin-top: 0.8rem }
  .case { break-before: page; padding-top: 0; border: 0 }
}
