/* The page's frame and its panels. */
html, body { background: var(--desk); }

.app { max-width: 110rem; margin-inline: auto; padding: 0 1.25rem 2rem; outline: none; }

.masthead { display: flex; flex-wrap: wrap; align-items: center; gap: 0.25rem; padding-block: 0.6rem 0.2rem; }
.masthead h1 { display: flex; align-items: center; gap: 0.5rem; margin: 0 auto 0 0; font-size: 1.15rem; }

.app main { display: grid; grid-template-columns: minmax(0, 1fr) 20rem; grid-template-rows: auto auto 1fr; gap: 0.75rem 1rem; align-items: start; }

.sketches { display: flex; align-items: center; gap: 0.5rem; box-shadow: inset 0 -1px var(--border); }
.sketches [role=tablist] { min-width: 0; overflow-x: auto; }
.sketches > button { flex: none; }
.app [role=tabpanel] { margin: 0; padding: 0.6rem 0 0; }

.about { grid-column: 1 / -1; display: grid; grid-template-columns: auto minmax(0, 1fr) auto; align-items: center; gap: 0 0.4rem; }
.about input { width: auto; max-width: 20rem; field-sizing: content; font-weight: 700; }
.about textarea { resize: none; }

.panel { border: 1px solid var(--border); border-radius: 0.75rem; background: var(--paper); box-shadow: 0 1px 3px #0000000a; }
.panel h2 { margin: 0; font-size: 1rem; }
.sheet { grid-column: 1; overflow: clip; }
.aside { grid-row: span 2; position: sticky; top: 0.75rem; max-height: calc(100dvh - 1.5rem); overflow-y: auto; }

@media (max-width: 1050px) {
  .app { padding-inline: 0.6rem; }
  .app main { grid-template: none / minmax(0, 1fr); }
  .aside { grid-row: auto; position: static; max-height: none; }
}
