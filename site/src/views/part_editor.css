.part-editor { width: min(31rem, 100vw); max-width: 100vw; padding: 0 }
.part-editor::backdrop { background: rgb(20 25 20 / 0.25); backdrop-filter: none }

.editor { display: flex; flex-direction: column; min-height: 100dvh }

header, footer { display: flex; gap: 0.75rem; align-items: center; margin: 0; padding: 1rem 1.25rem }
header { font-size: 1.15rem }
header input { flex: 1; min-width: 0; height: 2.75rem; font: 600 1.3rem var(--font-heading) }

section { display: grid; grid-template-columns: minmax(0, 1fr); gap: 0.7rem; padding: 1rem 1.25rem; border-top: 1px solid var(--border) }
h3 { margin: 0; color: var(--primary-text); font-size: 0.75rem; letter-spacing: 0.06em; text-transform: uppercase }

.exceptions { display: grid; grid-template-columns: repeat(auto-fill, minmax(3.9rem, 1fr)); gap: 0.4rem }
.exceptions :global(label) { gap: 0.15rem; color: var(--muted-foreground); font-size: 0.75rem; text-align: center }
.exceptions :global(input) { width: 100%; text-align: center }
.exceptions :global(.is-set input) { border-color: var(--primary); background: var(--selected); font-weight: 700 }

.order { display: grid; grid-template-columns: 9rem 1fr; gap: 1rem; align-items: end }
.order output { display: grid; line-height: 1.25 }
.order strong { font: 600 1.5rem var(--font-heading) }

footer {
  position: sticky;
  bottom: 0;
  justify-content: space-between;
  margin-top: auto;
  border-top: 1px solid var(--border);
  background: var(--popover);
}
