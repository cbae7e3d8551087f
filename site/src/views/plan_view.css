.plan-heading { display: flex; align-items: center; gap: 1rem; min-height: 2.25rem }
.plan-heading h2 { margin: 0; font-size: 1.15rem }
.plan-heading progress { width: 8rem }

.results { display: grid; grid-template-columns: minmax(0, 1fr); gap: 1rem; transition: opacity 0.15s }
.results.stale { opacity: 0.55 }

.case-tabs { padding: 0.25rem 0.75rem 0 }
.panel h3 { margin: 0; padding: 0.7rem 0.85rem 0.4rem; font-size: 1rem }
