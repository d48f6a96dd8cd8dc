.sheet { display: block; width: 100%; height: auto; background: #fff; }

.mark, .mark-backing { fill: none; stroke-width: 1.5; vector-effect: non-scaling-stroke; }
.mark { stroke: #fff; stroke-dasharray: 5 4; }
.mark-backing { stroke: #0003; }

.safe-area, .safe-backing { fill: none; vector-effect: non-scaling-stroke; }
.safe-area { stroke: #1f6b66; stroke-width: 1; }
.safe-backing { stroke: #fffb; stroke-width: 3; }

text {
  fill: #38322c;
  font-family: var(--font-heading);
  text-anchor: middle;
  dominant-baseline: central;
  text-rendering: geometricPrecision;
}

.caption-note { font-style: italic; }
