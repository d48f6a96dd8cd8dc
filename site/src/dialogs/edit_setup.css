.pair { display: grid; grid-template-columns: 1fr 1fr; align-items: end; gap: 4px 16px; }
.uneven { grid-template-columns: 2fr 3fr; }
.pair > small { grid-column: 1 / -1; }
