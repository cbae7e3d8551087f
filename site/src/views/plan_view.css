.plan-heading { display: flex; align-items: center; gap: 1rem; min-height: 2.25rem }
.plan-heading h2 { margin: 0; font-size: 1.15rem; white-space: nowrap }
.plan-heading button { flex: none }
.advice { flex: 1; min-width: 0 }
.advice p { margin: 0 }
.advice progress { width: 10rem }

.results { display: grid; grid-template-columns: minmax(0, 1fr); gap: 1rem; transition: opacity 0.15s }
.results.stale { opacity: 0.55 }

.panel > header { display: flex; align-items: center; gap: 0.75rem; min-height: 2.9rem; padding: 0 0.6rem 0 0.85rem; border-bottom: 1px solid var(--border) }
.panel > header > button { flex: none; margin-left: auto }
.panel > header > button[aria-pressed="true"] { background: var(--primary); color: var(--primary-foreground) }
.case-tabs { align-self: stretch; min-width: 0; border: 0; box-shadow: none }
.panel h3 { margin: 0; padding: 0.7rem 0.85rem 0.4rem; font-size: 1rem }

.details { display: flex; flex-wrap: wrap; align-items: start; gap: 1rem }
.details > * { flex: 1 1 auto; min-width: 0 }
.details > .loading { flex-basis: 48.5rem; container-type: inline-size }
.predictions :global(td:first-child) { white-space: normal; overflow-wrap: anywhere }
.predictions + .predictions { border-top: 2px solid var(--border) }
.tightest { width: 0; min-width: 100%; padding: 0.6rem 0.85rem }

@media (width > 1000px) {
  .to-setup { display: none }
}

@media (width <= 700px) {
  .plan-heading { flex-wrap: wrap; gap: 0.35rem 0.5rem }
  .plan-heading h2, .advice { flex: 0 0 100% }
  .advice { min-height: 2.8em }
  .to-setup { order: 1 }
  .panel > header { flex-wrap: wrap-reverse; gap: 0; padding-top: 0.5rem }
  .case-tabs { width: 100%; order: -1 }
}
