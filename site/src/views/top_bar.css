.top-bar {
  display: flex;
  gap: 0.75rem;
  align-items: center;
  padding: 0.6rem max(1rem, (100% - 80rem) / 2);
  background: var(--mat);
  color: #f3ead8;
}

.top-bar h1 { margin: 0; color: inherit; font-size: 1.35rem }
.top-bar p { margin: 0 0.5rem; color: #b9d0c9 }

.tools { display: flex; gap: 0.25rem; margin-inline-start: auto }
.tools :global(button.ghost) { color: #f3ead8; outline-color: #f3ead8 }
.tools :global(button.ghost:is(:hover, [aria-expanded="true"])) { background: rgb(255 255 255 / 0.12) }

@media (width < 56rem) {
  .top-bar p { display: none }
}

@media (width < 40rem) {
  .top-bar { gap: 0.5rem }
  .tools { gap: 0 }
  .tools :global(button.ghost) { width: 2.4rem; padding-inline: 0 }
}
