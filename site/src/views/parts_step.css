.part-name { display: flex; gap: 0.75rem; align-items: center; padding-block: 0.15rem }
.part-name div, .listed { display: grid; line-height: 1.3 }
.part-name div { justify-items: start; overflow-wrap: anywhere }
.listed .danger { color: var(--destructive); font-weight: 600 }
.ordered { font-size: 1.1rem }

.parts-table :global(td.need-cell) { width: 36% }

.part-name button { font-weight: 600; text-align: start; white-space: normal }
.add-buttons { display: flex; flex-wrap: wrap; gap: 0.4rem }
