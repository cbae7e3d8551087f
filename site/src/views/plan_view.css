.plan-heading { display: flex; align-items: center; gap: 1rem; min-height: 2.25rem }
.plan-heading h2 { margin: 0; font-size: 1.15rem }
.plan-heading progress { width: 8rem }

.results { display: grid; grid-template-columns: minmax(0, 1fr); gap: 1rem; transition: opacity 0.15s }
.results.stale { opacity: 0.55 }

.case-tabs { padding: 0.25rem 0.75rem 0 }
