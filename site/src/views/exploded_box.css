.exploded { display: block; width: 100%; height: 24rem; overflow: visible }

polygon {
  stroke: color-mix(in oklab, var(--tone), black 45%);
  stroke-linejoin: round;
  stroke-width: 0.6px;
  vector-effect: non-scaling-stroke;
}

.top { fill: color-mix(in oklab, var(--tone), white 14%) }
.left { fill: color-mix(in oklab, var(--tone), black 8%) }
.right { fill: color-mix(in oklab, var(--tone), black 24%) }

.inside { --tone: #e9dfc9 }
.outside { --tone: #c8583c }
