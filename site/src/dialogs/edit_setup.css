.pair { display: grid; grid-template-columns: 1fr 1fr; align-items: end; gap: 4px 16px; }
.pair > small { grid-column: 1 / -1; }
