.sheet { display: block; width: 100%; height: auto; background: #fff; }

.mark {
  fill: none;
  stroke: #fff;
  stroke-width: 1.5;
  stroke-dasharray: 5 4;
  vector-effect: non-scaling-stroke;
}

text {
  fill: #38322c;
  font-family: var(--font-heading);
  text-anchor: middle;
  dominant-baseline: central;
  text-rendering: geometricPrecision;
}

.caption-note { font-style: italic; }
