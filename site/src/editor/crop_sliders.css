.sliders { display: grid; grid-template-columns: auto minmax(0, 1fr); align-items: center; gap: 0 10px; }

label { grid-column: 1 / -1; display: flex; align-items: center; gap: 6px; font-size: 13px; }
label span { flex: 0 0 3.3em; }
input { flex: 1; min-width: 0; margin: 0; }
small { flex: 0 0 4.8em; text-align: right; font-variant-numeric: tabular-nums; }

/* There's always room for the note, so that a slider doesn't move while it's held. */
.sliders p { min-height: 2lh; align-content: center; color: var(--muted-foreground); line-height: 1.2; }
