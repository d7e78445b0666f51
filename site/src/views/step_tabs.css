.steps { display: grid; grid-template-columns: repeat(4, minmax(0, 1fr)); gap: 0.5rem; padding: 0; overflow: visible; border: 0; box-shadow: none }

.steps :global([role="tab"]) {
  position: relative;
  display: flex;
  gap: 0.7rem;
  justify-content: start;
  height: auto;
  margin: 0;
  padding: 0.6rem 0.8rem;
  border: 1px solid var(--border);
  border-radius: 10px;
  background: color-mix(in oklab, var(--card) 50%, transparent);
  box-shadow: none;
  color: var(--foreground);
  text-align: start;
}

.steps :global([role="tab"]:hover) { background: var(--card) }
.steps :global([role="tab"])::after { display: none }
.steps :global([aria-selected="true"]) { border-color: var(--primary); background: var(--card); box-shadow: 0 0 0 1px var(--primary), var(--shadow) }

.number { display: grid; flex: none; place-content: center; width: 1.9rem; height: 1.9rem; border-radius: 50%; background: var(--accent); font-weight: 700 }
:global([aria-selected="true"]) > .number { background: var(--primary); color: var(--primary-foreground) }

.words { display: grid; line-height: 1.25 }
.words small { color: var(--muted-foreground); font-weight: 400; white-space: normal }

.mark { position: absolute; inset: 0.5rem 0.5rem auto auto; width: 0.6rem; height: 0.6rem; border-radius: 50% }
.mark[data-severity="blocker"] { background: var(--destructive) }
.mark[data-severity="warning"] { background: var(--warning-mark) }
.mark[data-severity="saving"] { background: var(--chart-1) }

.next { justify-self: end }

@media (width < 40rem) {
  .steps { gap: 0.3rem }
  .steps :global([role="tab"]) { align-items: start; padding: 0.5rem }
  .number { display: none }
  .words small { font-size: 0.7rem }
  .mark { inset: -0.2rem -0.1rem auto auto }
}
