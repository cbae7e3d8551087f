@import "stet/look";

@palette { color: #12618c; gray: neutral }

:root { --font-size: 14px; --radius: 8px }

.app {
  display: grid;
  grid-template: "bar bar" auto "setup main" 1fr / 26rem minmax(0, 1fr);
  min-height: 100dvh;
  background: var(--sidebar);
}

.top-bar {
  grid-area: bar;
  position: sticky;
  top: 0;
  z-index: 5;
  display: flex;
  align-items: center;
  gap: 0.35rem;
  height: 3.25rem;
  padding: 0 1rem;
  border-bottom: 1px solid var(--border);
  background: var(--background);
}
.top-bar h1 { display: flex; align-items: center; gap: 0.5rem; margin: 0; font-size: 1rem; white-space: nowrap }
.top-bar h1 svg { width: 1.4rem; height: 1.4rem; color: var(--primary-text) }
.project-name {
  flex: 1;
  overflow: hidden;
  margin-left: 0.5rem;
  padding-left: 0.85rem;
  border-left: 1px solid var(--border);
  color: var(--muted-foreground);
  text-overflow: ellipsis;
  white-space: nowrap;
}

main { grid-area: main; display: grid; grid-template-columns: minmax(0, 1fr); align-content: start; gap: 0.6rem; padding: 0.75rem 1.25rem 2rem }

/* A section's letter, which is also on its flag in the drawing. */
.letter {
  display: inline-grid;
  flex: none;
  place-items: center;
  width: 1.3rem;
  height: 1.3rem;
  border-radius: 50%;
  background: var(--foreground);
  color: var(--background);
  font-size: 0.75rem;
  font-weight: 700;
  line-height: 1;
}

.panel { overflow: hidden; border: 1px solid var(--border); border-radius: var(--radius); background: var(--card) }
.panel > [role="tabpanel"] { margin: 0; padding: 0 }

/* The trucks' colours, which are light enough for a dark name in either theme. */
.paint-0 { --paint: #c7b299 }
.paint-1 { --paint: #f6b73c }
.paint-2 { --paint: #5cc2e8 }
.paint-3 { --paint: #f58a6e }
.paint-4 { --paint: #7fcf8b }
.paint-5 { --paint: #b9a0f0 }
.paint-6 { --paint: #f39ac6 }
.paint-7 { --paint: #cbd65a }
.paint-8 { --paint: #62d3c3 }
.paint-9 { --paint: #93aef5 }
.paint-10 { --paint: #f3e08a }
.paint-11 { --paint: #b4bec7 }

.setup {
  grid-area: setup;
  position: sticky;
  top: 3.25rem;
  display: grid;
  grid-template-rows: auto minmax(0, 1fr);
  height: calc(100dvh - 3.25rem);
  border-right: 1px solid var(--border);
  background: var(--background);
}
.setup [role="tablist"] { padding: 0.5rem 1rem 0 }
.setup [role="tabpanel"] {
  display: grid;
  grid-template-columns: minmax(0, 1fr);
  align-content: start;
  gap: 0.65rem;
  overflow-y: auto;
  margin: 0;
  padding: 0.85rem 1rem 1.5rem;
}
.setup h3 { margin: 0.6rem 0 0; font-size: 1rem }
input:invalid { border-color: var(--destructive) }
.hint { margin: 0; color: var(--muted-foreground); font-size: 0.9rem }
.fields { display: grid; grid-template-columns: 1fr 1fr; gap: 0.45rem 0.6rem }
.fields.three { grid-template-columns: 1fr 1fr 1fr }
input.title { flex: 1; width: 0; padding-inline: 0.35rem; border-color: transparent; background: none; box-shadow: none; font-weight: 600 }
input.title:is(:hover, :focus) { border-color: var(--input) }
.swatch { display: inline-block; flex: none; width: 1.1rem; height: 0.8rem; border-radius: 3px; background: var(--paint) }

@media screen and (width <= 1000px) {
  .app { grid-template: "bar" auto "main" auto "setup" 1fr / minmax(0, 1fr) }
  main { padding: 0.5rem 1rem 1rem }
  .setup { position: static; height: auto; border-top: 1px solid var(--border); border-right: 0 }
}

.panel :is(th, td):first-child { padding-left: 0.85rem }
.panel :is(th, td):last-child { padding-right: 0.85rem }

@media screen and (width <= 800px) {
  .top-bar { flex-wrap: wrap; position: static; height: auto; padding-block: 0.5rem }
  .top-bar h1 { width: 100% }
  .top-bar .primary { margin-left: auto }
  .project-name { display: none }
}

@media print {
  .app { display: block; background: none }
  .top-bar, .setup { display: none }
  main { display: block; padding: 0 }
}
