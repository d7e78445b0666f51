.checks { display: grid; gap: 0.6rem; outline: none }
h2 { margin: 0; font: 600 1.35rem var(--font-heading) }

.findings { display: grid; gap: 0.6rem; margin: 0; padding: 0; list-style: none }

[data-severity="blocker"] { --ink: var(--destructive); --wash: var(--destructive-soft) }
[data-severity="warning"] { --ink: var(--warning); --wash: var(--warning-soft) }
[data-severity="saving"] { --ink: var(--primary-text); --wash: var(--selected) }

li {
  display: grid;
  gap: 0.25rem;
  margin: 0;
  padding: 0.75rem 0.9rem;
  border: 1px solid color-mix(in oklab, var(--ink) 30%, transparent);
  border-radius: 10px;
  background: var(--wash);
  overflow-wrap: anywhere;
}

li small { display: flex; gap: 0.35rem; align-items: center; color: var(--ink); font-size: 0.75rem; font-weight: 600 }
p { margin: 0; font-size: 0.85rem }

.remedies { display: flex; flex-wrap: wrap; align-items: center; gap: 0.4rem; margin-top: 0.3rem }
.remedies:empty { display: none }
.remedies .small { height: auto; min-height: 1.75rem; background: var(--card); box-shadow: 0 0 0 1px color-mix(in oklab, var(--ink) 35%, transparent); white-space: normal }
.remedies .small:hover { box-shadow: 0 0 0 2px var(--ink) }
.remedies .link { margin-inline-start: auto; color: var(--ink); font-size: 0.8rem }

.all-clear {
  display: grid;
  gap: 0.3rem;
  justify-items: center;
  padding: 1.5rem 1.25rem;
  border-radius: 10px;
  background: var(--success-soft);
  text-align: center;
}

.all-clear :global(svg) { width: 2.25rem; height: 2.25rem; color: var(--success) }

/* With no room at the side, the findings are a row above the steps, which scrolls sideways. */
@media (width < 64rem) {
  .checks { order: -1; grid-template-columns: minmax(0, 1fr) }
  .checks .findings { grid-auto-columns: min(19rem, 85%); grid-auto-flow: column; overflow-x: auto; scroll-snap-type: x proximity }
  .checks li { grid-template-rows: auto auto 1fr; scroll-snap-align: start }
  .all-clear { padding-block: 0.75rem }
}
