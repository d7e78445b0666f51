.packed { display: grid; grid-template-columns: repeat(auto-fit, minmax(min(19rem, 100%), 1fr)); gap: 1.5rem }
.mat { display: grid; align-items: center; padding: 1.25rem }
.figures { display: grid; gap: 1.1rem; align-content: start }

.total { display: flex; flex-wrap: wrap; gap: 0 0.6rem; align-items: baseline; margin: 0 }
.total strong { font: 600 2.2rem var(--font-heading) }
.over { color: var(--warning) }

.side-view { display: block; width: 100%; max-height: 11rem; overflow: visible }
rect, path { vector-effect: non-scaling-stroke }
rect { fill: var(--tone); stroke: color-mix(in oklab, var(--tone), black 40%); stroke-width: 0.5px }
.walls { fill: none; stroke: #c8583c; stroke-linejoin: round; stroke-width: 3px }
.lid { stroke: #c8583c; stroke-dasharray: 6 5; stroke-width: 1.5px }

.layers { margin: 0; padding: 0; list-style: none }
li { display: flex; gap: 0.6rem; align-items: center; margin: 0; padding-block: 0.45rem; border-top: 1px solid var(--border) }
li span { flex: 1; overflow-wrap: anywhere }
li b { font-variant-numeric: tabular-nums; white-space: nowrap }
i { width: 0.9rem; height: 0.9rem; border: 1px solid color-mix(in oklab, var(--tone), black 30%); border-radius: 3px; background: var(--tone) }
