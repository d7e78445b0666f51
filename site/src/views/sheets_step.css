.settings { display: grid; grid-template-columns: 1fr 1fr; gap: 0.75rem }

h3 { margin: 0; font-size: 1.05rem }

/* Jobs of one sheet share a row. */
.jobs { display: grid; grid-auto-flow: dense; grid-template-columns: repeat(auto-fit, minmax(min(17rem, 100%), 1fr)); gap: 1rem }
.job { grid-column: 1 / -1; grid-template-rows: auto 1fr auto; gap: 0.75rem }
.job.single { grid-column: auto; padding-inline: 1rem }
.job > header { flex-wrap: nowrap; gap: 0.75rem }
.single > header { flex-direction: column-reverse; gap: 0 }
.single > header hgroup { flex: none }
.single .mat { grid-template-columns: minmax(0, 20rem); place-content: center }
.sheet-count { font: 600 1.5rem var(--font-heading); white-space: nowrap }

.mat { display: grid; grid-template-columns: repeat(auto-fit, minmax(min(8rem, 40%), 1fr)); gap: 1rem 1.25rem; justify-items: center; padding: 1.25rem 1.25rem 0.75rem }

figure { display: grid; width: 100%; max-width: 20rem; gap: 0.4rem; align-content: start; margin: 0 }
figure button { display: block; width: 100%; padding: 0; border-radius: 0; box-shadow: 0 3px 10px rgb(0 0 0 / 0.4); cursor: zoom-in; transition: scale 0.15s }
figure button:hover { scale: 1.025 }
figcaption { justify-self: center; margin: 0; padding: 0.05rem 0.6rem; border-radius: 1rem; color: #d9e8e2; font-size: 0.8rem }

.spill button { outline: 3px solid #f4b63c; outline-offset: 3px }
.spill figcaption { margin-top: 0.2rem; background: #f4b63c; color: #2b1f04; font-weight: 700 }

.more { width: 100%; min-height: 5rem; margin-bottom: 1.75rem; border: 1px dashed #8fb3aa; color: #d9e8e2; text-align: center; justify-content: center }

.legend { display: flex; flex-wrap: wrap; gap: 0.25rem; margin: 0; padding: 0; list-style: none }
.legend li { margin: 0 }
.legend :global(svg) { width: 1.3rem; height: 1.3rem }

.sheet-dialog { width: min(56rem, 100vw - 2rem); max-width: none }
.dialog-bar { display: flex; gap: 0.4rem; align-items: center }
.dialog-bar h3 { flex: 1 }
.zoom { height: min(68dvh, 90vw); margin-block: 0.75rem; border-radius: 10px; background: var(--mat) }
.zoom :global(svg.sheet) { width: 100%; height: min(68dvh, 90vw); padding: 1rem }

@media (width < 40rem) {
  .settings > label:has(select) { grid-column: span 2 }
  .job > header { flex-direction: column-reverse; gap: 0 }
  .job > header hgroup { flex: none }
  .mat { gap: 0.75rem; padding: 0.75rem }
}
