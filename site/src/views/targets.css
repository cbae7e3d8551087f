.targets {
  display: grid;
  grid-template-columns: repeat(auto-fill, minmax(14.5rem, 1fr));
  gap: 0.75rem;
  margin: 0;
  padding: 0;
  list-style: none;
}
.targets:empty { display: none }

.target {
  --tone: var(--success);
  --mark: var(--success-mark);
  display: grid;
  grid-template-columns: auto 1fr auto;
  align-content: start;
  align-items: center;
  gap: 0.2rem 0.5rem;
  width: 100%;
  height: 100%;
  padding: 0.6rem 0.85rem;
  border: 1px solid var(--border);
  border-radius: var(--radius);
  background: var(--card);
  text-align: start;
}
.target:hover { border-color: var(--input) }
.target.missed { --tone: var(--warning); --mark: var(--warning-mark); background: var(--warning-soft) }

.name { overflow: hidden; font-weight: 600; text-overflow: ellipsis; white-space: nowrap }
.percent { color: var(--tone); font-size: 1.25rem; font-variant-numeric: tabular-nums }
.meter, .amount, .verdict, .obstacle { grid-column: 1 / -1 }
.meter { height: 5px; margin-bottom: 0.15rem; border-radius: 3px; background: var(--accent) }
.meter span { display: block; height: 100%; border-radius: inherit; background: var(--mark); transition: width 0.3s }
.verdict { display: flex; align-items: center; gap: 0.3rem; color: var(--tone) }
