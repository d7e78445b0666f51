.boards { display: grid; grid-template-columns: repeat(auto-fill, minmax(min(20rem, 100%), 1fr)); gap: 1.25rem }
.board { display: grid; gap: 0.5rem; align-content: start }
.mat { padding: 1rem }

svg { display: block; width: 100%; height: 8.5rem; overflow: visible }
rect, path { vector-effect: non-scaling-stroke }

.open, .panel-inside { fill: var(--tone) }
.floor { fill: #e6d5b4 }
/* This shows only where the folded board reaches past the walls. */
.folded { fill: #f0604a }
.walls { fill: none; stroke: #f3ead8; stroke-width: 2px }
.crease { stroke: white; stroke-dasharray: 5 4 }
.arrow { fill: none; stroke: currentcolor; stroke-linecap: round; stroke-width: 1.5px }

.verdict { margin: 0; color: var(--success); font-weight: 600 }
.misfit .verdict { color: var(--destructive) }
