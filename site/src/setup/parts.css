.field { align-content: end; gap: 0.15rem; min-width: 0; font-size: 0.9rem; font-weight: 400 }
.field :global(:is(input, select)) { width: 100%; min-width: 0; font-variant-numeric: tabular-nums }

.item {
  display: grid;
  gap: 0.45rem;
  padding: 0.5rem 0.7rem 0.7rem;
  border: 1px solid var(--border);
  border-radius: var(--radius);
  background: var(--card);
}
.item header { display: flex; align-items: center; gap: 0.5rem }
.item header > button { flex: none; margin-left: auto }
