main {
  display: grid;
  grid-template-columns: minmax(0, 1fr);
  gap: 1.25rem;
  max-width: 82rem;
  margin-inline: auto;
  padding: 1.25rem 1rem 4rem;
}

.workbench { display: grid; grid-template-columns: minmax(0, 1fr); gap: 1.25rem; align-items: start }

.step { display: grid; grid-template-columns: minmax(0, 1fr); gap: 1rem; margin: 0; padding: 0 }

@media screen and (width >= 64rem) {
  .workbench { grid-template-columns: minmax(0, 1fr) 20rem }
  .workbench > :global(aside) { position: sticky; top: 1rem; max-height: calc(100dvh - 2rem); overflow-y: auto }
}

/* On paper, nothing round the specification may be a grid. See specification_sheet.css. */
@media print {
  main, .workbench, .step { display: block }
}
