.piece {
  fill: var(--tone);
  stroke: color-mix(in oklab, var(--tone), black 30%);
  stroke-width: 0.75px;
  vector-effect: non-scaling-stroke;
}

.swatch { flex: none; width: 2em; height: 2em }
