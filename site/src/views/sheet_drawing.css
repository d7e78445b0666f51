.sheet { display: block; width: 100%; height: auto; --stock: var(--paper) }
.chipboard { --stock: #e6d5b4 }

.margin { fill: color-mix(in oklab, var(--stock), #6b5a3a 16%) }

.printable {
  fill: var(--stock);
  stroke: #8b7a58;
  stroke-dasharray: 3 3;
  stroke-width: 0.75px;
  vector-effect: non-scaling-stroke;
}

.bleed {
  fill: color-mix(in oklab, var(--tone) 32%, var(--stock));
  stroke: var(--stock);
  stroke-width: 0.5px;
  vector-effect: non-scaling-stroke;
}
