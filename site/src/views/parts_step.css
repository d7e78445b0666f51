.part-name { display: flex; gap: 0.75rem; align-items: center; padding-block: 0.15rem }
.part-name div, .listed, .order { display: grid; line-height: 1.3 }
.part-name div { justify-items: start; overflow-wrap: anywhere }
.listed .danger { color: var(--destructive); font-weight: 600 }
.ordered { font-size: 1.1rem }
.colors { min-width: 6.5rem; white-space: normal }

.parts-table :global(td.need-cell) { width: 36% }

.part-name button { font-weight: 600; text-align: start; white-space: normal }
.add-buttons { display: flex; flex-wrap: wrap; gap: 0.4rem }

@media (width < 40rem) {
  .add-buttons { flex: 1 1 100%; gap: 0.25rem }
  .add-buttons button { flex: auto; gap: 0.2rem; padding-inline: 0.4rem }
  .part-name small { font-weight: 400; white-space: normal }
  .parts-table :global(td.need-cell) { flex-basis: 100%; grid-column: 1 / -1; width: 100% }
}
