.stage-bar {
  display: flex;
  flex-wrap: wrap;
  align-items: center;
  gap: 0.6rem 1rem;
  padding: 0.6rem 0.85rem;
  border-top: 1px solid var(--border);
  background: var(--muted);
}
.play { min-width: 6rem }

.stages { display: flex; flex-wrap: wrap; gap: 0.35rem; max-height: 12.5rem; overflow-y: auto; margin: -4px; padding: 4px }
.stages button { gap: 0.4rem; max-width: 100%; padding-inline: 0.65rem; text-align: start; white-space: normal }
.stages button[aria-pressed="true"] { border-color: var(--ring); background: var(--selected); box-shadow: 0 0 0 1px var(--ring) }

.scrubber { display: grid; flex: 1 1 14rem }
.scrubber input { width: 100% }
.moment { font-variant-numeric: tabular-nums }
