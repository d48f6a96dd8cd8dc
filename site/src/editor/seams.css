.seam { position: absolute; display: grid; place-items: center; }
.seam-side_by_side { inset: 0 calc(50% - 7px); cursor: col-resize; }
.seam-stacked { inset: calc(50% - 7px) 0; cursor: row-resize; }

.seam::after { content: ""; border-radius: 2px; background: #cfc7ba; }
.seam-side_by_side::after { width: 3px; height: 26px; }
.seam-stacked::after { width: 26px; height: 3px; }

.seam:is(:hover, :focus-visible, .dragging)::after { background: #1f6b66; scale: 1.6; }
