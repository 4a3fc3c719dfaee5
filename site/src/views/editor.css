.editor { display: grid; grid-template: minmax(0, 1fr) / 15.5rem minmax(0, 1fr); height: 100% }

.shelf {
  display: flex;
  flex-direction: column;
  gap: 0.5rem;
  padding: 1rem 0.75rem;
  overflow-y: auto;
  border-right: 1px solid var(--border);
}

.shelf > :global(*) { flex: none }
.shelf :global(li:has([aria-current])) { border-color: var(--primary); background: var(--selected) }

.pick { flex: 1; display: grid; grid-template-columns: minmax(0, 1fr); gap: 0; min-width: 0; text-align: start }
.pick b { overflow: hidden; text-overflow: ellipsis; white-space: nowrap }

.puzzle-form {
  display: grid;
  grid-template-columns: minmax(0, 1fr);
  align-content: start;
  gap: 1rem;
  padding: 1rem 1.25rem;
  overflow-y: auto;
}

.title-row { display: flex; align-items: end; gap: 0.75rem }
.title-row label { flex: 1; min-width: 0 }

.theme-fields { display: flex; flex-wrap: wrap; align-items: start; gap: 1.25rem }
.theme-fields label { flex: 3 1 14rem; min-width: 0 }
.theme-fields .setter { flex: 1 1 8rem }

.fields { display: flex; flex-wrap: wrap; align-items: start; gap: 1.25rem }
.fields > div { flex: 2 1 16rem; min-width: 0 }
.fields > label { flex: 3 1 18rem; min-width: 0 }

textarea { width: 100%; max-height: none }
.theme-fields textarea { min-height: 3.5rem; max-height: 12rem }
.grid-text { min-height: 7rem; max-height: 26rem; font-family: ui-monospace, "DejaVu Sans Mono", monospace; line-height: 1.15; letter-spacing: 0.3em }
.clue-text { min-height: 14rem; max-height: 62dvh }

@media (max-width: 1100px) {
  .editor { display: block; overflow-y: auto }
  .shelf { border-right: 0; border-bottom: 1px solid var(--border) }
}
