/* The printer needs every name and figure in full, so the columns follow what's in them, and wrap
   before they'd run off the screen or the paper. */
.output :global(table) { table-layout: auto; min-width: 0; }
.output :global(td) { white-space: normal; }
.output :global(td.name) { min-width: 12rem; overflow-wrap: anywhere; }

@media print, (min-width: 800px) {
  .output :global(:is(th, td)) { padding-inline: 6px; }
}

@media print {
  .output :global(table) { font-size: 11px; }
}
