.marker {
  width: min(100cqw, 100cqh * var(--aspect));
  cursor: crosshair;
  touch-action: none;
  user-select: none;
}

svg { display: block; width: 100%; height: auto; }

.shade { fill: #1c181466; fill-rule: evenodd; }
.edge, .corners { fill: transparent; stroke: #fff; vector-effect: non-scaling-stroke; }
.edge { stroke-width: 2; cursor: move; }
.corners { stroke-width: 14; stroke-linecap: round; cursor: pointer; }
