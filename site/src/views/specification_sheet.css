.sending { display: flex; flex-wrap: wrap; gap: 0.5rem; outline: none; scroll-margin: 1rem }
.sending .ghost { margin-inline-start: auto }

article.panel { gap: 1.5rem; padding: clamp(1rem, 4vw, 3rem); border-radius: 4px; color: var(--foreground); overflow-wrap: break-word }

.summary { display: grid; grid-template-columns: minmax(0, 1fr) 11rem; gap: 1.5rem; align-items: center }
.summary :global(svg.exploded) { height: 14rem }
.kicker { margin: 0; color: var(--primary-text); font-size: 0.8rem; font-weight: 700; letter-spacing: 0.1em; text-transform: uppercase }
article.panel h2 { margin: 0.2rem 0 1rem; font-size: 2.3rem }

dl { display: grid; grid-template-columns: minmax(0, 1fr); gap: 0.3rem; margin: 0 }
dl div { display: grid; grid-template-columns: 7rem minmax(0, 1fr) }
dt { color: var(--muted-foreground); font-size: inherit }
dd { margin: 0 }

h3 { margin: 0 0 0.4rem; font: 600 1.15rem var(--font-heading); break-after: avoid }
ul { margin: 0 }
article :global(td.wrap:first-child) { overflow-wrap: anywhere }

/* A color's name, in the middle of three columns, is also the designer's own. */
article :global(td.wrap:nth-child(2):nth-last-child(2)) { min-width: 6rem; overflow-wrap: anywhere }

@media print, (width >= 40rem) {
  article :global(td.wrap) { min-width: 0; height: auto; padding-block: 0.35rem }
  article :global(tr) { height: auto }
}

@media screen and (width < 40rem) {
  .summary { grid-template-columns: minmax(0, 1fr) }
}

/* Chromium sizes a grid's rows as if there were no pages. A table that's broken repeats its headings,
   and so would outgrow its row and be printed over. */
@media print {
  article.panel { display: block; padding: 0; border: 0; box-shadow: none }
  section { margin-top: 1.5rem }
  article :global(tr) { break-inside: avoid }
}
