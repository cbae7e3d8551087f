/* Where Stet's own notices go, so that it's in sight wherever the field is. */
.refusals {
  position: fixed;
  inset: auto 1rem 1rem;
  z-index: 10;
  display: grid;
  gap: 0.5rem;
  width: fit-content;
  margin-inline: auto;
}
.refusals > :global(*) {
  display: flex;
  align-items: center;
  justify-content: space-between;
  gap: 0.75rem;
  padding: 0.6rem 1rem;
  border-radius: var(--radius);
  background: var(--foreground);
  color: var(--background);
}
.dismiss { flex: none; color: inherit }

@media print { .refusals { display: none } }
